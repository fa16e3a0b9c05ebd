@import "stet/look";

@palette { color: #1f6a94; gray: warm }

:root {
  --font-size: 14px;
  --font-heading: "Iowan Old Style", "Palatino Linotype", Palatino, Georgia, serif;
  --radius: 8px;
  --table: #f1e9d8;
  --paper: #fffaf0;
  --rule: #dfd3ba;
  --water: #3388b0;
  --yours: #cf2448;
  --hexagon: polygon(50% 0, 100% 25%, 100% 75%, 50% 100%, 0 75%, 0 25%);
}

body { background: var(--table) }
h1, h2, h3, p, ul, ol { margin: 0 }

/* On a wide screen the game fills the window, with the map between two panels. At 600px, the
   forecast's controls fit in one row, which leaves the map more height. */
.game {
  display: grid;
  grid-template:
    "masthead stage desk" auto
    "almanac stage desk" minmax(0, 1fr)
    / 250px minmax(0, max(600px, 100dvh - 136px)) 350px;
  justify-content: center;
  gap: 10px 14px;
  height: 100dvh;
  padding: 14px;
  background: var(--table);
}

.toasts { --toasts-inset: auto 1rem calc(var(--footer-height) + 20px) auto }

.masthead { grid-area: masthead; display: flex; flex-wrap: wrap; align-items: baseline; justify-content: space-between; gap: 4px 16px }
.masthead nav { display: flex; align-items: baseline; gap: 12px; font-size: 13px; white-space: nowrap }
.masthead h1 { font-size: 28px; line-height: 1.1 }
.masthead em { color: var(--primary-text); font-weight: 400 }
.stage { grid-area: stage; display: flex; flex-direction: column; gap: 10px; min-width: 0; min-height: 0 }

.desk {
  grid-area: desk;
  display: flex;
  flex-direction: column;
  min-height: 0;
  border: 1px solid var(--rule);
  border-radius: 12px;
  background: var(--paper);
}

.desk > header, .turn-buttons { display: flex; justify-content: space-between; gap: 8px; padding: 10px 14px }
.desk > header { border-bottom: 1px solid var(--rule) }
.desk > header :is(h2, strong) { font: 700 24px/1.15 var(--font-heading) }
.desk > header small { display: block; font: 12px var(--font-sans); color: var(--muted-foreground) }
.turn-buttons { border-top: 1px solid var(--rule) }
.turn-buttons button { height: 42px }
.turn-buttons .primary { flex: 1; font-size: 16px }
.cash { text-align: right }
.papers { flex: 1; display: grid; grid-template-columns: 100%; grid-auto-rows: max-content; gap: 10px; padding: 12px 14px; overflow-y: auto }

.news { display: grid; gap: 4px; padding: 10px 12px; border-radius: 8px; background: #e1f0f5; font-size: 13px }
.news h3 { color: #174f70; font: 700 18px var(--font-heading) }
.news h4 { margin-top: 6px; color: #174f70 }

.plot-card { display: grid; gap: 7px; padding-bottom: 12px; border-bottom: 1px solid var(--rule); font-size: 13px; outline: none }
.plot-card > header { display: flex; align-items: center; gap: 8px }
.plot-card h3 { font: 700 21px var(--font-heading) }
.plot-card .end { margin-left: auto }
.card-cash { display: none }
.zone { padding: 1px 9px; border-radius: 10px; font-size: 12px; font-weight: 600 }
.zone-inland { background: #ddd5c2 }
.zone-lake_view { background: #bfd69a }
.zone-waterfront { background: #f7cd4d }
.zone-flooded { background: #7cc0dc }

.prospects { display: grid; padding: 0; font-size: 12px }
.prospects li { display: grid; grid-template-columns: 50px minmax(0, 1fr) 124px; align-items: center; gap: 6px }
.years { display: flex; height: 12px }
.years i { border-right: 1px solid var(--paper) }
.flooding { text-align: right; white-space: nowrap }
.strip-key { font-size: 11px }
.strip-key ul { display: flex; flex-wrap: wrap; gap: 0 9px; padding: 0 }
.strip-key li { display: flex; align-items: center; gap: 4px }
.strip-key i { width: 10px; height: 10px }
.fate { font-size: 12px }

.trade { display: flex; flex-flow: row wrap; align-items: center; gap: 5px 8px; margin: 0 }
.trade label { display: flex; flex-wrap: wrap; align-items: center; gap: 4px 8px; white-space: nowrap }
.trade .input { width: auto; gap: 1px; padding-inline: 8px }
/* A field has room for five digits and the caret in any font, and grows to hold any longer amount. */
.trade input { flex: none; field-sizing: content; width: auto; min-width: calc(5ch + 6px); max-width: 21ch; padding-inline: 2px; text-align: right; font-variant-numeric: tabular-nums }
.trade > button:not(.link) { flex: 1 }
.trade > .link { align-self: center }
.trade > small { flex-basis: 100%; font-size: 12px }

.rows { padding: 0; list-style: none; font-size: 13px }
.rows li > :is(button, div) { display: flex; justify-content: start; align-items: center; gap: 9px; width: 100%; padding: 5px 4px; border-radius: 6px; text-align: left; line-height: 1.3 }
.rows li > button:hover { background: var(--table) }
.rows b { font-weight: 600 }
.rows small { display: block; color: var(--muted-foreground); font-size: 11.5px }
.figure { margin-left: auto; white-space: nowrap; font-variant-numeric: tabular-nums }
.yours { color: var(--yours) }

.sprite { flex: none; width: 32px; height: 32px; stroke-width: 1.2; stroke-linejoin: round; stroke-linecap: round }
.works li > div { padding: 2px 0 }
.earnings span { white-space: nowrap }
h4 { margin: 0; color: var(--muted-foreground); font: 600 11px var(--font-sans); letter-spacing: 0.05em; text-transform: uppercase }
.holdings { max-height: 420px }
.holdings table { font-size: 13px }
.accounts table, .accounts th { font-size: 12px }
/* The columns fit a phone that's 320px wide, where a long date or name takes two lines of its row. */
:is(.holdings, .accounts) :is(th, td) { padding-inline: 2px }
:is(.holdings, .accounts) th button { margin-inline: -2px; padding-inline: 2px }
.accounts th button { gap: 0 }
.accounts td:first-child { line-height: 1.15; white-space: normal }
.holdings td:last-child { padding: 0 2px 0 6px; line-height: 1.15; white-space: normal }
.flood-warning, .bank-warning, .save-warning { padding: 7px 14px; background: #fde5c0; color: #6b3d00; font-size: 13px }
.bank-warning { background: #fbd9d3; color: #7d1a12 }

.bid-count { padding: 4px 14px; color: var(--muted-foreground); font-size: 12px; text-align: right }

.initial {
  flex: none;
  display: inline-grid;
  place-items: center;
  width: 22px;
  height: 22px;
  border-radius: 50%;
  color: white;
  font-size: 12px;
  font-weight: 700;
}

@media (max-width: 1099px), (max-height: 559px) {
  .game {
    grid-template: "masthead masthead" "stage desk" "almanac desk" 1fr / minmax(0, 720px) 340px;
    height: auto;
  }

  .desk { position: sticky; top: 14px; height: calc(100dvh - 76px) }
}

/* On a phone it's one column, and the chosen plot, your cash, the warnings and the next step stay in sight. */
@media (max-width: 759px) {
  .game { grid-template: "masthead" "stage" "desk" "almanac" / 100%; padding: 8px 8px calc(var(--footer-height) + 13px) }
  .masthead h1 { font-size: 22px }
  .desk { position: static; height: auto }
  .desk > footer { position: fixed; inset: auto 0 0; z-index: 3; background: var(--paper) }

  .plot-card {
    position: fixed;
    inset: auto 0 var(--footer-height);
    z-index: 2;
    /* The card leaves 120px for its plot, unless that would leave too little of the card. */
    --room: calc(100svh - var(--footer-height));
    max-height: max(min(62svh, var(--room) - 120px), min(160px, var(--room)));
    overflow-y: auto;
    overscroll-behavior: contain;
    scroll-padding-top: 48px;
    padding: 0 14px 10px;
    border-radius: 14px 14px 0 0;
    background: var(--paper);
    box-shadow: 0 -4px 18px rgb(70 50 20 / 0.35);
  }

  .plot-card > header { position: sticky; top: 0; z-index: 1; padding: 8px 0 2px; background: var(--paper); white-space: nowrap }
  .plot-card .end { margin-left: 0 }
  .card-cash { display: grid; margin-left: auto; text-align: right; line-height: 1.1 }
  .card-cash strong { font: 700 17px/1.1 var(--font-heading) }
  .card-cash small { color: var(--muted-foreground); font-size: 11px }
}

/* In a short window, the footer takes as little height as it can. */
@media (max-height: 559px) {
  .flood-warning, .bank-warning, .save-warning { padding-block: 3px; font-size: 12px; line-height: 1.25 }
  .turn-buttons { padding-block: 4px }
  .turn-buttons button { height: 36px; min-height: 0 }
}

/* In a shorter one with two columns, it goes under the map, and the desk gets all of the height. */
@media (width > 759px) and (max-height: 499px) {
  .game { grid-template-areas: "masthead desk" "stage desk" "almanac desk" }
  .almanac { margin-bottom: var(--footer-height) }
  .desk { z-index: 3; height: calc(100dvh - 28px) }

  /* Its sides are those of the map's column. */
  .desk > footer {
    position: fixed;
    inset: auto max(368px, 50% - 183px) 0 max(14px, 50% - 537px);
    background: var(--paper);
  }
}

/* The narrowest phones have room for the three buttons' words, but not their icons. */
@media (max-width: 359px) {
  .turn-buttons svg { display: none }
}
