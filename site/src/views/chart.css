.chart { text-align: center }
.legend { margin-bottom: 0.25rem; color: var(--faded-ink); font-size: 0.85rem; font-style: italic; line-height: 1.1 }
.reading { font-size: 0.95rem }

/* A finger can run along the years, and still scroll the page. */
svg { display: block; width: 100%; overflow: visible; cursor: crosshair; touch-action: pan-y; user-select: none }

.plot { fill: var(--plate); stroke: var(--ink) }
.pointed { fill: #b9923a; opacity: 0.24 }
.storm { fill: url(#hatch-rain) }
.grid-line { stroke: var(--rule); stroke-width: 0.5 }

text { fill: var(--faded-ink); font-size: 12px; text-anchor: middle }
.tick { text-anchor: end }
.figure { fill: var(--ink); font-size: 11.5px }
.figure.long { font-size: 9.5px }
.figure.amiss { fill: var(--rust); font-weight: 700 }

.pinned polyline { fill: none; stroke: var(--pinned); stroke-width: 1.3; stroke-dasharray: 3 3 }
.pinned path { fill: var(--pinned); stroke: var(--plate) }
.pinned-reading { color: var(--pinned); font-size: 0.9rem; font-style: italic }
