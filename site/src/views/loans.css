.account { display: grid; gap: 4px; margin: 0 0 10px; font-size: 13px }
.account div { display: flex; justify-content: space-between; gap: 8px }
.account dd { margin: 0; font-weight: 600; font-variant-numeric: tabular-nums }
.loan { margin-bottom: 6px }
.loan :global(label) { justify-content: space-between; min-width: 222px }
.loan small { min-height: 1lh }
.loan small:not(.danger) { color: var(--muted-foreground) }
