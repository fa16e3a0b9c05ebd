.choices { display: grid; grid-template-columns: repeat(4, 1fr); gap: 8px; margin-top: 14px }
.choices button { height: 42px; padding-inline: 0 }
