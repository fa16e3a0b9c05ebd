/* A short window squeezes the map's room, and the frame is the largest square that fits in it. */
.map-room { container-type: size; aspect-ratio: 1; min-height: 0 }
.map { container-type: inline-size; width: 100cqmin; margin-inline: auto; overflow: hidden; border-radius: 12px; box-shadow: 0 1px 6px rgb(70 50 20 / 0.3) }

/* On a small map, the zoom buttons at their usual size would crowd out a gap's name. */
@media (max-width: 759px) {
  .map :global(button) { width: 26px; height: 26px; min-width: 0; min-height: 0; padding: 0 }
}
