.verge { fill: #7c9c58 }
.field { stroke: #7fa356; stroke-opacity: 0.4; stroke-width: 1 }
.tone-0 { fill: #aac878 }
.tone-1 { fill: #b2cd7f }
.tone-2 { fill: #bbd388 }
.shadow { fill: #17301c; opacity: 0.22 }

.tufts, .daisies, .buttercups, .ripples, .fruit { fill: none; stroke-linecap: round }
.tufts { stroke: #8bb05d; stroke-width: 1.6 }
.daisies { stroke: #fffbea; stroke-width: 4 }
.buttercups { stroke: #f7dc5c; stroke-width: 4 }

.sand { fill: none; stroke: #e6dcab; stroke-width: 17 }
.water { fill: #5da9c4; stroke: #8fcdd6; stroke-width: 7 }
.ripples { stroke: #b3e0e6; stroke-width: 1.5; opacity: 0.8 }
.lily { fill: #4f9a5d }
.blossom { fill: #ffd3e0 }
.duck { fill: #fffdf4 }
.bill { fill: #f0992e }

.bridge { fill: #c09a68 }
.planks { stroke: #8f6d45; stroke-width: 42; stroke-dasharray: 1 7 }
.parapet { stroke: #6b4a2b; stroke-width: 4; stroke-linecap: round }

.roof { fill: #d0714c }
.slate .roof { fill: #8290a3 }
.roof-lines { stroke: #2a1a12; stroke-opacity: 0.16 }
.chimney { fill: #463630; stroke: #f0e2c6; stroke-width: 2 }

.kind-0 .boughs { fill: #346b41 }
.kind-1 .boughs { fill: #417a3e }
.kind-2 .boughs { fill: #2d6349 }
.sunlit { fill: #c6ec7c; opacity: 0.2 }
.fruit { stroke: #ec6a4a; stroke-width: 5 }

.yard { fill: #f3e7c4; stroke: #fffaf0; stroke-width: 5 }
.yard-edge { fill: none; stroke: #b5322a; stroke-width: 5; stroke-dasharray: 11.39 }
.yard-star { fill: #dfa92f }
.beacon { fill: #fffaf0; opacity: 0; animation: beacon 2.4s ease-out 3 }

.sign rect { fill: #8d2420; stroke: #fffaf0; stroke-width: 2.5 }
.sign path { fill: #fffaf0 }
.sign text { fill: #fffaf0; font: 700 17px var(--font-heading); text-anchor: middle }

@keyframes beacon {
  from { opacity: 0.8 }
  to { opacity: 0; scale: 2 }
}
