.piece-1 { color: #f2796b }
.piece-2 { color: #f6a545 }
.piece-3 { color: #f4df62 }
.piece-4 { color: #62d0a4 }
.piece-5 { color: #6cbcf2 }
.piece-6 { color: #b29af2 }
.piece-7 { color: #f6a3cf }

.ballast, .sleepers, .rail, .shine, .cast, .footprint, .grab, .grab-edge { fill: none }
.ballast { stroke: #66513d; stroke-width: 31 }
.sleepers { stroke: currentColor; stroke-width: 27; stroke-dasharray: 7 5; stroke-dashoffset: -2.5 }
.rail { stroke: #2b2a2c; stroke-width: 4.4 }
.shine { stroke: #e8edf0; stroke-width: 1.7 }
.cast { stroke: #10200f; stroke-width: 32; opacity: 0.35 }
.plate { fill: currentColor; stroke: var(--ink); stroke-width: 1.5 }
.piece text { fill: var(--ink); font: 700 13px var(--font-sans); text-anchor: middle }

.footprint { stroke: #fffdf4; stroke-width: 3.5; stroke-dasharray: 7 4 }
.footprint.bad { stroke: var(--alarm) }

.shade { fill: #10200f; opacity: 0.3 }
.wheels { stroke: #17171a; stroke-width: 5; stroke-dasharray: 14 6 }
.frame { fill: #26262b; stroke: #c9382c; stroke-width: 1.5 }
.cowcatcher { fill: #c9382c; stroke: #26262b; stroke-width: 1.5; stroke-linejoin: round }
.deck { fill: #cfa670 }
.boards { stroke: #9b7545 }
.boiler { fill: #d43d30 }
.gleam { stroke: #ff9a86; stroke-width: 2.5; stroke-linecap: round }
.bands { stroke: var(--brass); stroke-width: 1.8 }
.funnel { fill: #111; stroke: var(--brass); stroke-width: 2.2 }

.boom-edge { stroke: var(--ink); stroke-width: 9 }
.boom { stroke: #ffc933; stroke-width: 6.4 }
.lattice { stroke: var(--ink); stroke-width: 2.4; stroke-dasharray: 5 4; opacity: 0.7 }
.grab-edge { stroke: var(--ink); stroke-width: 5.4 }
.grab { stroke: #ffc933; stroke-width: 3 }
.counterweight { fill: #62666e; stroke: var(--ink) }
.cab { fill: #ffc933; stroke: var(--ink); stroke-width: 1.5 }
.skylight { fill: #37566b }

.puff { fill: #fffdf7; opacity: 0; animation: puff 1.8s linear infinite }

@keyframes puff {
  from { opacity: 0.85; scale: 0.6 }
  to { opacity: 0; scale: 2.8; translate: -14px -62px }
}
