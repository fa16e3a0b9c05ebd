.help { width: min(620px, 100vw - 24px); max-width: none }
h2 { outline: none }
ol { display: grid; gap: 6px; padding-left: 20px }
.help > * + * { margin-top: 12px }
.zone { white-space: nowrap }
