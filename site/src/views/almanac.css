.almanac { grid-area: almanac; display: grid; grid-template-columns: repeat(auto-fit, minmax(220px, 1fr)); align-content: start; gap: 14px 24px; overflow-y: auto }
section { display: grid; align-content: start; gap: 6px; padding-top: 12px; border-top: 1px solid var(--rule) }
.rows li > div { position: relative; padding-inline: 0 }
.figure { position: absolute; top: 5px; right: 0 }

.rain-chart { position: relative; display: flex; align-items: end; gap: 2px; height: 92px; border-bottom: 1px solid var(--muted-foreground) }
.rain-chart i { flex: 1; border-radius: 2px 2px 0 0; background: #9fbfcc }
.rain-chart .played { background: var(--water) }
.rain-chart span { position: absolute; inset-inline: 0; border-top: 1.5px dashed var(--yours); pointer-events: none; transition: bottom 0.3s }
.basis { color: var(--muted-foreground); font-size: 12px }
.rain-figures { margin: 0; padding: 0; border: 0 }
.rain-figures summary { padding: 4px 0; font-size: 13px; outline-offset: -2px }

/* In the shortest windows the footer is fixed over this column, which has to end clear of it. */
@media (width > 759px) and (max-height: 499px) {
  .almanac { margin-bottom: var(--footer-height) }
}
