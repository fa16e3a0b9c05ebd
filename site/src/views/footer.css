/* In most windows the footer is just the end of the desk. */
footer {
  /* On a phone it's fixed to the bottom, so that the warnings and the next step stay in sight. */
  @media (max-width: 759px) {
    position: fixed;
    inset: auto 0 0;
    z-index: 3;
    background: var(--paper);
  }

  /* In the shortest windows it's fixed under the map, and its sides are those of the map's column.
     The two columns are centered, and the map's shrinks once they've reached the page's margins. */
  @media (width > 759px) and (max-height: 499px) {
    --columns: calc(var(--widest-map) + var(--gutter) + var(--desk-width));
    --beside-columns: max(var(--page-margin), (100% - var(--columns)) / 2);
    position: fixed;
    left: var(--beside-columns);
    right: calc(var(--gutter) + var(--desk-width) + var(--beside-columns));
    bottom: 0;
    background: var(--paper);
  }
}

/* In a short window, each part below takes as little height as it can. */
.flood-warning, .bank-warning, .save-warning {
  padding: 7px 14px;
  background: #fde5c0;
  color: #6b3d00;
  font-size: 13px;

  @media (max-height: 559px) { padding-block: 3px; font-size: 12px; line-height: 1.25 }
}

.bank-warning { background: #fbd9d3; color: #7d1a12 }

.why-not-wait {
  padding: 4px 14px;
  color: var(--muted-foreground);
  font-size: 12px;

  @media (max-height: 559px) { padding-block: 2px; line-height: 1.25 }
}

.turn-buttons {
  display: flex;
  justify-content: space-between;
  gap: 8px;
  padding: 10px 14px;
  border-top: 1px solid var(--rule);

  @media (max-height: 559px) { padding-block: 4px }
}

.turn-buttons button {
  height: 42px;

  @media (max-height: 559px) { height: 36px; min-height: 0 }
}

.turn-buttons .primary { flex: 1; font-size: 16px }

/* The narrowest phones have room for the three buttons' words, but not their icons. */
.turn-buttons :global(svg) {
  @media (max-width: 359px) { display: none }
}
