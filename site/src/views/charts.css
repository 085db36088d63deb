.charts { display: grid; grid-template-columns: repeat(auto-fit, minmax(17.5rem, 1fr)); gap: 1.25rem 0.75rem }
.second-reading { font-size: 0.95rem }

polyline { fill: none; stroke-width: 1.8 }
.promise { stroke: var(--rust) }
.tide { stroke: var(--sea) }
.pinned-tide { stroke: var(--pinned) }
