.landscape { overflow: hidden; border-radius: 12px }
svg { display: block; width: 100% }

/* The zoom buttons cover a corner of the map, so only those that would do something are shown.
   Their order is reversed to keep Zoom in from moving when the others appear. */
.landscape :global(div:has(> button)) { flex-direction: row-reverse }
.landscape :global(button:is(:disabled, [aria-disabled="true"]):not(:focus)) { display: none }

/* They would keep a tool from the tiles in that corner. */
.landscape:has(:global(.armed)) :global(div:has(> button)) { display: none }

@media (max-width: 940px) and (orientation: portrait) {
  .landscape { position: sticky; z-index: 3; top: 0; box-shadow: 0 0 0 6px var(--shed) }
}
