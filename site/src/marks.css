.route { stroke: #8d2420; stroke-width: 7; stroke-linecap: round }
.route.old, .onward { stroke: #4c5547; opacity: 0.55 }
.onward { fill: none; stroke-width: 2.5; stroke-dasharray: 8 5 }

.stop { --mark: #c22b1e; animation: appear 0.25s ease-out }
.stop.old { --mark: #4c5547; opacity: 0.8 }
.obstacle { fill: var(--mark); fill-opacity: 0.3; stroke: var(--mark); stroke-width: 4; stroke-linejoin: round }
.string { stroke: var(--mark); stroke-width: 3 }
rect, circle { fill: var(--mark); stroke: #fffdf4; stroke-width: 2.5 }
text { fill: #fffdf4; font: 700 18px var(--font-sans); text-anchor: middle }

@keyframes appear {
  from { opacity: 0 }
}

.scrap { opacity: 0; animation: burst 1.6s ease-out }

@keyframes burst {
  from, 70% { opacity: 1 }
  to { opacity: 0; translate: 190px 0; rotate: 500deg }
}
