/* The page's colors and its columns. A view's own rules are in the sheet beside it, and the classes
   that several views use are in shared.css. */
@import "stet/look";
@import "./shared.css";

@palette { color: #1f6a94; gray: warm }

:root {
  --font-size: 14px;
  --font-heading: "Iowan Old Style", "Palatino Linotype", Palatino, Georgia, serif;
  --radius: 8px;
  --table: #f1e9d8;
  --paper: #fffaf0;
  --rule: #dfd3ba;
  --water: #3388b0;
  --yours: #cf2448;
  --hexagon: polygon(50% 0, 100% 25%, 100% 75%, 50% 100%, 0 75%, 0 25%);
}

body { background: var(--table) }
h1, h2, h3, p, ul, ol { margin: 0 }
h4 { margin: 0; color: var(--muted-foreground); font: 600 11px var(--font-sans); letter-spacing: 0.05em; text-transform: uppercase }

/* The layout changes at these sizes. A sheet that depends on one repeats its query, and the page
   tests try both sides of each, from the list in sight.tests.

   Three columns  at least 1100px wide and 560px high
   Two columns    any other window that's over 759px wide
   A phone        up to 759px wide: one column, with the card and the footer fixed to the bottom
   Narrowest      up to 359px wide: the footer's buttons have no icons
   Short          up to 559px high: the footer is tighter
   Shortest       up to 499px high, with two columns: the footer is under the map */
.game {
  --page-margin: 14px;
  --gutter: 14px;

  /* The game fills the window, with the map between two panels. The map's column is as wide as the
     height allows, and may take 600px in any case: that fits the forecast's controls in one row,
     which leaves the map more height. */
  display: grid;
  grid-template:
    "masthead stage desk" auto
    "almanac stage desk" minmax(0, 1fr)
    / 250px minmax(0, max(600px, 100dvh - 136px)) 350px;
  justify-content: center;
  gap: 10px var(--gutter);
  height: 100dvh;
  padding: var(--page-margin);
  background: var(--table);

  /* Two columns, in a page that scrolls. footer.css lines the footer up with them. */
  @media (max-width: 1099px), (max-height: 559px) {
    --widest-map: 720px;
    --desk-width: 340px;
    grid-template:
      "masthead masthead"
      "stage desk"
      "almanac desk" 1fr
      / minmax(0, var(--widest-map)) var(--desk-width);
    height: auto;
  }

  /* The shortest windows give the desk all of their height. */
  @media (width > 759px) and (max-height: 499px) {
    grid-template-areas: "masthead desk" "stage desk" "almanac desk";
  }

  /* On a phone, the page ends clear of the footer. */
  @media (max-width: 759px) {
    grid-template: "masthead" "stage" "desk" "almanac" / 100%;
    padding: 8px 8px calc(var(--footer-height) + 13px);
  }
}

.toasts { --toasts-inset: auto 1rem calc(var(--footer-height) + 20px) auto }
