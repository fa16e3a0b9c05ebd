label { display: flex; flex-wrap: wrap; align-items: center; gap: 4px 8px; white-space: nowrap }
.input { width: auto; gap: 1px; padding-inline: 8px }
/* A field has room for five digits and the caret in any font, and grows to hold any longer amount. */
input { flex: none; field-sizing: content; width: auto; min-width: calc(5ch + 6px); max-width: 21ch; padding-inline: 2px; text-align: right; font-variant-numeric: tabular-nums }
