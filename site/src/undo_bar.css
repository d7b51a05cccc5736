/* A move is made far down the page, so this stays in view, clear of the header. */
.undo { position: sticky; top: 3.75rem; z-index: 5; display: flex; flex-wrap: wrap; align-items: center; gap: .5rem 1rem; padding: .75rem 1.5rem; border: 1px solid var(--salmon); border-radius: var(--radius); background: color-mix(in srgb, var(--salmon) 14%, var(--background)) }
p { flex: 1 1 13rem; max-width: none; margin: 0; overflow-wrap: anywhere }
