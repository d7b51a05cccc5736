figure { --gutter: clamp(4rem, 13vw, 8.5rem); margin-inline: 0 }
figcaption { display: flex; flex-wrap: wrap; align-items: baseline; justify-content: space-between; gap: .25rem 1rem }
figcaption h2 { color: var(--foreground) }
figcaption p { font-size: .8125rem }
.readout { font-weight: 500; color: var(--foreground) }
.legend { display: flex; flex-wrap: wrap; gap: 0 1rem; color: var(--muted-foreground) }
.legend span::before { content: ""; display: inline-block; width: 1rem; margin-inline-end: .375rem; vertical-align: middle }
.key-total::before { border-top: 3px solid var(--river) }
.key-forecast::before { border-top: 2px dotted var(--river) }
.key-earlier::before { border-top: 2px solid; opacity: .5 }
.key-stretch::before { height: .75rem; border-radius: 3px; background: radial-gradient(circle, var(--card) 2px, var(--river) 2.5px) }
.legend .key-daily::before { width: .5rem; height: .75rem; background: var(--river); opacity: .4 }

/* Everything in the frame is placed by percentages of its width. The labels hang in the gutter. */
.frame { position: relative; isolation: isolate; margin: 2rem .5rem 0 var(--gutter); font-size: .75rem }
.gridline span, .name, .short-name { position: absolute; right: 100%; width: var(--gutter); padding-right: .625rem; text-align: right }

.totals { position: relative; height: clamp(12rem, 24vw, 16rem) }
.gridline, .target { position: absolute; inset-inline: 0; border-top: 1px solid var(--border) }
.gridline span { translate: 0 -50%; color: var(--muted-foreground) }
.target { border-top: 2px solid var(--salmon) }
.target span { position: absolute; bottom: 3px; left: .25rem; font-weight: 600; color: var(--salmon-text) }
.my-days { position: absolute; inset-block: 0; background: var(--salmon-wash) }
svg { position: absolute; inset: 0; width: 100%; height: 100% }
polyline { fill: none; stroke-linecap: round; stroke-linejoin: round; vector-effect: non-scaling-stroke }
rect { fill: var(--river); opacity: .4 }
.water { fill: var(--river-wash) }
.total { stroke: var(--river); stroke-width: 3 }
.forecast { stroke: var(--river); stroke-width: 2; stroke-dasharray: 1 5 }
.earlier { stroke: var(--muted-foreground); stroke-width: 1.5; opacity: .5 }

.dates { position: relative; height: 2rem; color: var(--muted-foreground) }
.dates span { pointer-events: none; position: absolute; top: .375rem; z-index: 1; background: var(--card); translate: -50%; white-space: nowrap }

ol { display: grid; gap: 3px; margin: 0; padding: 0; list-style: none }
li { --lane: var(--river); position: relative; height: 1.25rem; margin: 0; border-radius: 4px; background: var(--muted); line-height: 1.25rem }
li.mine { --lane: var(--salmon); color: var(--salmon-text) }
li.mine, li.won { font-weight: 700 }
.name, .short-name { overflow: hidden; text-overflow: ellipsis; white-space: nowrap }
.stretch { position: absolute; inset-block: 0; border-radius: 4px; background: var(--lane) }
.out .stretch { opacity: .3 }
.guess { position: absolute; top: 50%; width: .625rem; height: .625rem; translate: -50% -50%; border: 2px solid var(--lane); border-radius: 50%; background: var(--card) }
.no-lanes { text-align: center }

.day-columns { position: absolute; inset: 0; display: flex }
.day-columns > div { flex: 1 }
.pointed { background: color-mix(in srgb, var(--foreground) 12%, transparent) }
.marker { position: absolute; inset-block: 0; border-left: 1px dashed; color: var(--muted-foreground); pointer-events: none }
.marker span { position: absolute; bottom: 100%; translate: -50%; font-weight: 600; white-space: nowrap }
.marker.reached { border-left: 2px solid; color: var(--salmon-text) }

@media (max-width: 40rem) {
  .dates span:not(:nth-child(3n + 1)) { display: none }

  /* The legend takes two lines here. So does the readout, so that a touch doesn't move the chart. */
  figcaption p { width: 100%; min-height: 2lh }
}
