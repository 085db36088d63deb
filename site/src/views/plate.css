.plate {
  display: block;
  width: 100%;
  background: var(--plate);
  outline: 1px solid var(--ink);
  user-select: none;
}

path { fill: none; stroke-linecap: round; stroke-linejoin: round }

.skyline { fill: url(#hatch-land); stroke: var(--ink); stroke-width: 3.5 }
.horizon { stroke: var(--ink); stroke-width: 3 }
.water { stroke: var(--sea); stroke-width: 2; opacity: 0.42 }
.boulder { fill: var(--stone); stroke: var(--ink); stroke-width: 3.5 }
.shading { stroke: var(--ink); stroke-width: 2 }

.stems.ink { stroke-width: 10 }
.stems.tint { stroke-width: 5.5 }
.bladders.ink { stroke-width: 21 }
.bladders.tint { stroke-width: 15 }
.living :global(.ink) { stroke: var(--ink) }
.living :global(.stems.tint) { stroke: #8a8b38 }
.living :global(.bladders.tint) { stroke: #c9b95c }
.taken :global(.ink) { stroke: #bb8a6b }
.taken :global(.tint) { stroke: var(--plate) }

.staff path { stroke: var(--ink); stroke-width: 3 }
text {
  font-size: 44px;
  fill: var(--faded-ink);
  stroke: var(--plate);
  stroke-width: 12;
  paint-order: stroke;
}

.knife line { stroke: var(--rust); stroke-width: 5; stroke-dasharray: 22 12 }
.knife path { fill: var(--rust) }

.gloom { fill: var(--sea); opacity: 0.35 }
.rain { stroke: var(--sea); stroke-width: 3 }
.breakers { fill: var(--plate); stroke: var(--ink); stroke-width: 4 }
.torn { fill: var(--sea); font-size: 58px; font-style: italic; text-anchor: middle }

.pinned-height line { stroke: var(--pinned); stroke-width: 5; stroke-dasharray: 8 10 }
.pinned-height path { fill: var(--pinned); stroke: var(--plate); stroke-width: 4 }
