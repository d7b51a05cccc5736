@import "stet/look";

/* The page is the color of a deep river. Salmon is kept for the target and the player's own day. */
@palette { color: #0d6b7d }

:root {
  --font-heading: "Iowan Old Style", Charter, Georgia, serif;
  --salmon: light-dark(#ee7351, #f58b6c);
  --salmon-text: light-dark(#a83a1a, #ffb39c);
  --salmon-wash: color-mix(in srgb, var(--salmon) 14%, transparent);
  --on-salmon: #2b0d04;
  --river: light-dark(#0d6b7d, #62bfd1);
  --river-wash: color-mix(in srgb, var(--river) 12%, transparent);
  --deep-water: linear-gradient(135deg, #0a3340, #0d5f70);
}

.brand svg { width: 2.5rem; padding: 0; background: none; color: var(--salmon) }
.player { font-weight: 500 }
.player > :first-child { margin-inline-end: .375rem }
.player > * { vertical-align: middle }
tr:has(.is-me) { --row-background: color-mix(in srgb, var(--salmon) 10%, var(--background)) }

.detail-counts { max-width: 42rem }
.short-form { max-width: 26rem }
.sign-in { width: 100%; max-width: 24rem; margin-inline: auto }
.signed-out { visibility: hidden }
.sign-in-again { width: 26rem; border: 0; background: none; box-shadow: none }
.sign-in-again[open] { display: grid; gap: 1rem }
.sign-in-again > .row { order: -1 }
.sign-in-again::backdrop { background: var(--background) }
