main { display: grid; grid-template-columns: repeat(auto-fit, minmax(min(26rem, 100%), 1fr)); min-height: 100dvh }
main > * { display: grid; align-content: center; gap: 1.25rem; padding: clamp(1.5rem, 6vw, 5rem) }
section { background: var(--deep-water); color: #cfe6ea }
.emblem { width: clamp(6rem, 14vw, 11rem); color: var(--salmon) }
h1 { margin: 0; font-size: clamp(1.75rem, 3.5vw, 2.75rem); line-height: 1.15; color: white }
ol { display: grid; gap: .75rem; margin: 0; padding-inline-start: 1.25rem }
li::marker { color: #ffb39c; font-weight: 600 }
strong { display: block; color: white }
