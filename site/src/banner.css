.banner { display: flex; flex-wrap: wrap; align-items: center; gap: .75rem 1.25rem; padding: 1.25rem 1.5rem; border-radius: calc(var(--radius) * 1.5); background: var(--deep-water); color: #d7ebee }
.emblem { flex: none; width: 4rem; height: 2.5rem; color: var(--salmon) }
.news { flex: 1 1 13rem; overflow-wrap: anywhere }
h2 { font-size: 1.5rem; color: white }
.alert { max-width: none }
.news p { margin: .25rem 0 0 }
button { background: var(--salmon); color: var(--on-salmon); font-weight: 600 }
button:hover { filter: brightness(1.08) }
