/* The map is as large as it can be while the controls below it still fit in the window. */
.page {
  --desk-width: 400px;
  --map-width: max(560px, (100dvh - 232px) * 1.595);

  max-width: calc(var(--map-width) + var(--desk-width) + 48px);
  margin-inline: auto;
  padding: 0 16px 12px;
  background: none;
  color: var(--cream);
}

header { display: flex; align-items: center; justify-content: space-between; gap: 4px 16px; min-height: 58px }
h1 { margin: 0; font-size: 1.65rem; white-space: nowrap }
h1 em { color: var(--brass) }
.tools { display: flex }
.workshop.current { background: var(--seam); color: var(--brass) }

@media (max-width: 600px), (941px <= width <= 1100px) {
  .workshop { padding-inline: 10px }
  .workshop span { display: none }
}

.puzzle {
  padding: 0;
  display: grid;
  grid-template: "stage notice" auto "stage brief" auto "stage desk" 1fr / minmax(0, 1fr) var(--desk-width);
  column-gap: 16px;
  min-height: calc(100dvh - 70px);
}

.stage { display: flex; flex-direction: column; grid-area: stage; gap: 10px }

.desk {
  display: flex;
  flex-direction: column;
  grid-area: desk;
  min-height: 370px;
  padding: 8px 14px 14px;
  border-radius: 12px;
  background: var(--panel);
  contain: size;
}

/* In one column, the map and the controls are the puzzle's own children, so they can stick to the
   window while the loop scrolls between them. So are the desk's parts, for the roster to go among
   them. */
@media (max-width: 940px) {
  .page { max-width: none; padding: 0 10px }
  header { flex-wrap: wrap; padding-top: 8px }
  .puzzle { display: flex; flex-direction: column }
  .stage, .desk { display: contents }
  .desk > :global(*) { margin: 0 0 8px; padding: 2px 10px 12px; border-radius: 12px; background: var(--panel) }
}

@media (max-width: 600px) {
  header { gap: 0; padding-top: 0 }
}

/* The window scrolls whatever has the focus clear of those two. They're always in sight themselves,
   so a focus on them mustn't move it. */
@media (max-width: 940px) {
  :global(html:not(:has(.controls :focus))) { scroll-padding-block: 8px 84px }
}

@media (max-width: 940px) and (orientation: portrait) {
  :global(html:has(.report :focus, .desk :focus)) { scroll-padding-top: calc(100vw / 1.595) }
}
