.holdings { max-height: 420px }
.holdings :global(table) { font-size: 13px }
.holdings :global(td:last-child) { padding: 0 2px 0 6px; line-height: 1.15; white-space: normal }
