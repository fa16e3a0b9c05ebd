.desk {
  grid-area: desk;
  display: flex;
  flex-direction: column;
  min-height: 0;
  border: 1px solid var(--rule);
  border-radius: 12px;
  background: var(--paper);

  /* With two columns it stays put as the page scrolls, and is short enough to start under the masthead. */
  @media (max-width: 1099px), (max-height: 559px) {
    position: sticky;
    top: var(--page-margin);
    height: calc(100dvh - 76px);
  }

  /* In the shortest windows it's beside the masthead, and its footer has to be drawn over the map. */
  @media (width > 759px) and (max-height: 499px) {
    z-index: 3;
    height: calc(100dvh - 2 * var(--page-margin));
  }

  /* On a phone it scrolls with the page. */
  @media (max-width: 759px) {
    position: static;
    height: auto;
  }
}

.desk > header { display: flex; justify-content: space-between; gap: 8px; padding: 10px 14px; border-bottom: 1px solid var(--rule) }
.desk > header :is(h2, strong) { font: 700 24px/1.15 var(--font-heading) }
.desk > header small { display: block; font: 12px var(--font-sans); color: var(--muted-foreground) }
.cash { text-align: right }
.papers { flex: 1; display: grid; grid-template-columns: 100%; grid-auto-rows: max-content; gap: 10px; padding: 12px 14px; overflow-y: auto }
.bid-count { padding: 4px 14px; color: var(--muted-foreground); font-size: 12px; text-align: right }
