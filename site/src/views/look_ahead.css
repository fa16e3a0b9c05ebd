.look-ahead { display: flex; flex-wrap: wrap; align-items: center; gap: 8px 16px; padding: 10px 14px; border: 1px solid var(--rule); border-radius: 12px; background: var(--paper) }
label { flex: 99 1 240px; font-size: 13px }
input { width: 100% }
.segmented { flex: 1 0 auto; height: auto }
.segmented button { flex: 1; display: grid; gap: 0; height: auto; padding: 4px 9px; font-size: 13px; line-height: 1.25 }

.legend { display: flex; flex-wrap: wrap; justify-content: center; gap: 2px 16px; padding: 0; color: var(--muted-foreground); font-size: 12px }
.legend li { display: flex; align-items: center; gap: 5px }
.legend i { width: 13px; height: 15px; clip-path: var(--hexagon) }
.legend :global(.sprite) { width: 17px; height: 17px }
