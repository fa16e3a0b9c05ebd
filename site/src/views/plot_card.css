.plot-card { display: grid; gap: 7px; padding-bottom: 12px; border-bottom: 1px solid var(--rule); font-size: 13px; outline: none }
.plot-card > header { display: flex; align-items: center; gap: 8px }
.plot-card h3 { font: 700 21px var(--font-heading) }
.plot-card .end { margin-left: auto }
.card-cash { display: none }

/* On a phone the card is fixed above the footer, and its heading stays in sight with your cash. */
@media (max-width: 759px) {
  .plot-card {
    position: fixed;
    inset: auto 0 var(--footer-height);
    z-index: 2;
    /* The card leaves 120px for its plot, unless that would leave too little of the card. */
    --room: calc(100svh - var(--footer-height));
    max-height: max(min(62svh, var(--room) - 120px), min(160px, var(--room)));
    overflow-y: auto;
    overscroll-behavior: contain;
    scroll-padding-top: 48px;
    padding: 0 14px 10px;
    border-radius: 14px 14px 0 0;
    background: var(--paper);
    box-shadow: 0 -4px 18px rgb(70 50 20 / 0.35);
  }

  .plot-card > header { position: sticky; top: 0; z-index: 1; padding: 8px 0 2px; background: var(--paper); white-space: nowrap }
  .plot-card .end { margin-left: 0 }
  .card-cash { display: grid; margin-left: auto; text-align: right; line-height: 1.1 }
  .card-cash strong { font: 700 17px/1.1 var(--font-heading) }
  .card-cash small { color: var(--muted-foreground); font-size: 11px }
}
