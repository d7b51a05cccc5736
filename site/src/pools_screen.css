.pool-cards { display: grid; grid-template-columns: repeat(auto-fill, minmax(min(21rem, 100%), 1fr)); gap: 1rem }

/* The title's link covers its whole card. */
article { position: relative; --gap: .75rem }
article > * { margin: 0 }
article:hover { border-color: var(--river) }
article h2 { font-size: 1.35rem }
article h2 a { color: inherit; text-decoration: none }
article h2 a::after { content: ""; position: absolute; inset: 0; z-index: 1 }

.tally { color: var(--muted-foreground) }
.tally strong { font-size: 2rem; color: var(--foreground) }
.river { height: .5rem; padding-inline-end: 2.75rem; border-radius: 1rem; background: var(--river-wash) }
.river > div { position: relative; height: 100%; border-radius: inherit; background: var(--river) }
.swimmer { position: absolute; inset-inline-start: 100%; top: -.5rem; width: 2.75rem; max-width: none; height: 1.5rem; color: var(--salmon) }
.my-day { font-weight: 600; color: var(--salmon-text) }
.invitation { font-weight: 600; color: var(--primary-text) }
