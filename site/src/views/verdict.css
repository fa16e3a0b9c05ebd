.verdict { padding: 16px; background: #fbe9ae; text-align: center }
.verdict h3 { color: #5c3d00; font-size: 28px }
.shore { display: grid; gap: 8px; padding: 0 0 8px; font-size: 13px }
.shore li { display: grid; grid-template-columns: 88px 1fr 52px; align-items: center; gap: 6px }
.shore span { display: flex; flex-wrap: wrap; gap: 1px }
.shore i { width: 13px; height: 15px; clip-path: var(--hexagon) }

.accounts :global(table), .accounts :global(th) { font-size: 12px }
.accounts :global(th button) { gap: 0 }
.accounts :global(td:first-child) { line-height: 1.15; white-space: normal }
