.prospects { display: grid; padding: 0; font-size: 12px }
.prospects li { display: grid; grid-template-columns: 50px minmax(0, 1fr) 124px; align-items: center; gap: 6px }
.years { display: flex; height: 12px }
.years i { border-right: 1px solid var(--paper) }
.flooding { text-align: right; white-space: nowrap }
.strip-key { font-size: 11px }
.strip-key ul { display: flex; flex-wrap: wrap; gap: 0 9px; padding: 0 }
.strip-key li { display: flex; align-items: center; gap: 4px }
.strip-key i { width: 10px; height: 10px }
.fate { font-size: 12px }
