.easel { position: absolute; inset: 0; width: 100%; height: 100%; outline: 0; user-select: none }
.easel.armed { cursor: crosshair; touch-action: none }
path { fill: none; stroke-linejoin: round }
.cursor-edge { stroke: var(--ink); stroke-width: 9 }
.cursor { stroke: #fffdf4; stroke-width: 4 }
.easel:focus-visible .cursor-edge { stroke-width: 15 }
.easel:focus-visible .cursor { stroke: var(--brass); stroke-width: 8 }
.fault { fill: var(--alarm); fill-opacity: 0.3; stroke: var(--alarm); stroke-width: 5 }

.kit { display: grid; flex: none; grid-template-columns: repeat(9, minmax(0, 1fr)); gap: 3px }

.kit button {
  display: flex;
  flex-direction: column;
  align-items: center;
  gap: 2px;
  padding: 6px 0 4px;
  border-radius: 7px;
  background: var(--tint, var(--cream));
  color: var(--ink);
  font-size: 0.66rem;
  font-weight: 700;
  letter-spacing: -0.02em;
  white-space: nowrap;
}

.kit :global(svg) { width: 20px; height: 20px }
.kit [aria-pressed="true"] { z-index: 1; box-shadow: 0 0 0 2px var(--panel), 0 0 0 4px white }
.tool-grass { --tint: #b2cd7f }
.tool-water { --tint: #8fcdd6 }
.tool-bridge { --tint: #d3b184 }
.tool-tree { --tint: #7fb878 }
.tool-house { --tint: #e9a07f }
.tool-station { --tint: var(--brass) }
.tool-first { --tint: #f2968b }
.tool-seventh { --tint: #f6a3cf }

@media (max-width: 440px) {
  .kit { gap: 2px; margin-inline: -4px }
  .kit button { font-size: 0.62rem }
}

.whereabouts { display: flex; flex-wrap: wrap; justify-content: space-between; gap: 0 8px; margin: 4px 0 0; font-size: 0.8rem }
.whereabouts output { font-weight: 700 }
.whereabouts span { color: var(--faded) }
