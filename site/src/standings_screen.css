select { width: auto }
.leaders { display: grid; grid-template-columns: repeat(auto-fit, minmax(min(15rem, 100%), 1fr)); gap: .75rem; padding: 0; list-style: none }
.leaders li { display: flex; align-items: center; gap: 1rem; margin: 0; overflow-wrap: anywhere }
.leaders strong { font-size: 1.25rem }
.leaders p { margin: 0 }
.first { border: 0; background: var(--deep-water); color: white }
.medal { flex: none; width: 2.25rem; height: 2.25rem; color: var(--salmon) }
.rank { display: inline-block; width: 2rem; color: var(--muted-foreground); vertical-align: middle }
