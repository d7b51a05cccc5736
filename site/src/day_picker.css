.months { display: grid; grid-template-columns: repeat(auto-fill, minmax(min(20rem, 100%), 1fr)); gap: 1.5rem; outline: none }
.weeks { display: grid; grid-template-columns: repeat(7, minmax(0, 1fr)); gap: 3px; margin-top: .5rem }
.weekday { font-size: .75rem; text-align: center; color: var(--muted-foreground) }

.day { display: grid; grid-template: 1.25rem 1rem / minmax(0, 1fr); align-content: center; gap: 0; height: 3rem; padding: 0 2px; border: 1px solid var(--border); border-radius: var(--radius); background: var(--card); text-align: center; font-weight: 500 }
.day small { overflow: hidden; font-size: .6875rem; color: inherit; text-overflow: ellipsis; white-space: nowrap }
.day:enabled:hover { border-color: var(--salmon); background: var(--salmon-wash) }
.day:disabled { border-color: transparent; background: none; color: var(--muted-foreground); font-weight: 400; opacity: 1; cursor: default }
.day.taken { background: var(--river); color: var(--background); font-weight: 600 }
.day.mine { background: var(--salmon); color: var(--on-salmon) }
.day[aria-current] { border: 1px dashed var(--foreground) }
.day.target { outline: 2px solid var(--salmon-text) }
