.layers { position: relative; width: 100cqw; aspect-ratio: 1 }
canvas { position: absolute; inset: 0; width: 100%; height: 100% }
.over-plot { cursor: pointer }

/* A short window squeezes the map's room, and the frame is the largest square that fits in it. */
.map-room { container-type: size; aspect-ratio: 1; min-height: 0 }
.map { container-type: inline-size; width: 100cqmin; margin-inline: auto; overflow: hidden; border-radius: 12px; box-shadow: 0 1px 6px rgb(70 50 20 / 0.3) }

.gauge, .payout { position: absolute; translate: -50% -50%; border-radius: 20px; color: white; font-weight: 700; white-space: nowrap; pointer-events: none }
.gauge { top: 50%; left: 50%; padding: 4px 16px; background: rgb(20 45 70 / 0.8); font: 700 24px var(--font-heading) }
.payout { padding: 0 7px; background: var(--yours); opacity: 0; animation: pay ease-out }

@keyframes pay {
  10%, 75% { opacity: 1 }
  100% { transform: translateY(-34px) }
}

/* On a small map, the zoom buttons at their usual size would crowd out a gap's name. */
@media (max-width: 759px) {
  .map :global(button) { width: 26px; height: 26px; min-width: 0; min-height: 0; padding: 0 }
}
