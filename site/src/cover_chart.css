.chart { display: grid; grid-template-columns: fit-content(16rem) minmax(0, 1fr) auto; column-gap: 1.5rem }
.track { display: grid; grid-column: 1 / -1; grid-template-columns: subgrid; align-items: center }
.track-name { display: grid; padding-block: 0.5rem; overflow-wrap: anywhere }
.track-name small, .axis, .legend { color: var(--muted-foreground); font-size: 0.8125rem }

.lane { position: relative; display: flex; flex-direction: column; align-self: stretch; min-width: 0 }
.strip { position: relative; flex: 1; min-height: 1.75rem }
.strip::before, .bar { position: absolute; top: 50%; translate: 0 -50%; border-radius: 0.25rem }
.strip::before { content: ""; inset-inline: 0; height: 1px; background: var(--border) }
.bar { height: 0.625rem; min-width: 4px }
.bar.own { height: 1.125rem; outline: 2px solid var(--card) }
.bar, .swatch { --hue: var(--primary); background: var(--hue) }
.own { --hue: light-dark(#d9820b, #f0a63c) }
.extra { --hue: light-dark(#7a4fc0, #b394ea) }
.ended { background: color-mix(in oklab, var(--hue) 28%, var(--card)) }

.lane:has(.extra-strip) { padding-bottom: 0.625rem }
.track:has(.extra-strip), .track:has(.extra-strip) + .track { border-top: 1px solid var(--border) }
.extra-strip { position: relative; height: 1.625rem; margin-top: -0.375rem }
.extra-strip small { display: block; overflow: hidden; color: var(--muted-foreground); font-size: 0.75rem; line-height: 1rem; white-space: nowrap; text-overflow: ellipsis }
.extra-strip .late { text-align: right }
.extra-strip + .extra-strip { margin-top: 0 }
.bar.extra { top: 1.25rem; height: 0.375rem }

.today { position: absolute; inset-block: 0; border-left: 2px solid var(--foreground); translate: -1px }
.strip:not(:last-child) .today { bottom: 0.375rem }
.extra-strip .today { top: 1rem }
.extra-strip:last-child .today { bottom: -0.625rem }
.axis { position: relative; grid-column: 2; height: 1.5rem }
.axis span { position: absolute; translate: -50% }
.today-label { color: var(--foreground); font-weight: 600 }
.year::before { content: ""; display: block; width: 1px; height: 0.3rem; margin-inline: auto; background: currentColor }

.legend { grid-column: 1 / -1; display: flex; flex-wrap: wrap; gap: 0.25rem 1.25rem; margin-top: 0.5rem }
.swatch { display: inline-block; width: 1rem; height: 0.5rem; margin-right: 0.375rem; border-radius: 0.25rem }

@media (width < 48rem) {
  .chart { grid-template-columns: minmax(0, 1fr) }
  .track { padding-bottom: 0.5rem }
  .track-name { padding-bottom: 0 }
  .lane { order: 1 }
  .axis { grid-column: 1 }
  .axis:first-child { order: 1 }
  .legend { order: 2 }
}
