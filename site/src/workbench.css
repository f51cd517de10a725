.workbench { display: flex; flex-direction: column; gap: 4px; min-height: 0 }
header { display: flex; align-items: center }
h3 { flex: 1; margin: 0; font-size: 1.15rem; white-space: nowrap }

.settings { display: grid; gap: 10px; margin-inline: -6px; padding: 4px 6px; overflow-y: auto; scrollbar-width: thin }
.names { display: grid; grid-template-columns: repeat(2, minmax(0, 1fr)); gap: 6px }
.names small { color: #ffb4a8 }
fieldset { min-width: 0; margin: 0; padding: 0; border: 0 }
legend { margin: 0 0 2px; padding: 0; font-size: 0.9rem; font-weight: 700 }
label { gap: 2px; margin: 0; color: var(--faded); font-size: 0.78rem; font-weight: 400 }
.names input, select { width: 100%; min-width: 0; border-color: var(--seam); background-color: var(--shed); color: var(--cream) }

.track, .offers { display: grid; grid-template-columns: repeat(3, minmax(0, 1fr)); gap: 6px }
.offers label { display: flex; align-items: center; gap: 6px; color: var(--cream); font-size: 0.85rem }

/* Beside the map, four columns bring the offers into view. */
@media (min-width: 941px) and (pointer: fine) {
  .track, .offers { grid-template-columns: repeat(4, minmax(0, 1fr)); gap: 4px 6px }
  label, .offers label { font-size: 0.74rem; white-space: nowrap }
  select { height: 28px; min-height: 0; padding: 0 0 0 2px; appearance: auto; background-image: none; font-size: 0.78rem }
}
