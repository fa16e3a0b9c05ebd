/* Classes that the views of several files use. */

/* A list of buildings, lots, developers or passes, with a figure at the end of each row. */
.rows { padding: 0; list-style: none; font-size: 13px }
.rows li > :is(button, div) { display: flex; justify-content: start; align-items: center; gap: 9px; width: 100%; padding: 5px 4px; border-radius: 6px; text-align: left; line-height: 1.3 }
.rows li > button:hover { background: var(--table) }
.rows b { font-weight: 600 }
.rows small { display: block; color: var(--muted-foreground); font-size: 11.5px }
.figure { margin-left: auto; white-space: nowrap; font-variant-numeric: tabular-nums }

/* A plot's zone, as a badge or as a swatch. */
.zone { padding: 1px 9px; border-radius: 10px; font-size: 12px; font-weight: 600 }
.zone-inland { background: #ddd5c2 }
.zone-lake_view { background: #bfd69a }
.zone-waterfront { background: #f7cd4d }
.zone-flooded { background: #7cc0dc }

/* The briefing, each year's news and the verdict. */
.news { display: grid; gap: 4px; padding: 10px 12px; border-radius: 8px; background: #e1f0f5; font-size: 13px }
.news h3 { color: #174f70; font: 700 18px var(--font-heading) }
.news h4 { margin-top: 6px; color: #174f70 }

/* A row with a field for money and its buttons, on a card or in the Bank tab. */
.trade { display: flex; flex-flow: row wrap; align-items: center; gap: 5px 8px; margin: 0 }
.trade > button:not(.link) { flex: 1 }
.trade > .link { align-self: center }
.trade > small { flex-basis: 100%; font-size: 12px }

/* A data table whose columns fit a phone that's 320px wide. A long date or name takes two lines. */
.narrow-table :is(th, td) { padding-inline: 2px }
.narrow-table th button { margin-inline: -2px; padding-inline: 2px }
