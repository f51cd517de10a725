.manual { width: 42rem; max-width: calc(100vw - 20px); background: var(--panel); color: var(--cream) }
header { display: flex; align-items: center; justify-content: space-between }
h2 { font-size: 1.5rem }
h3 { margin: 14px 0 6px; font-size: 1.15rem }

dl { display: grid; grid-template-columns: max-content 1fr; gap: 6px 14px; margin: 0; line-height: 1.3 }
dt { display: flex; align-items: center; align-self: start; gap: 6px; color: var(--cream); font: inherit; font-weight: 700 }
dd { margin: 0; color: var(--faded) }
.aside { margin-top: 10px }

/* If the crib has no room, it wraps into a second column, out of sight, and so is never cut in half. */
.crib { display: flex; flex: 1 1 0; flex-flow: column wrap; overflow: hidden }
.crib::before { content: ""; height: 1px }
.crib::before, .crib > * { width: 100% }
.crib .actions, .lamps { font-size: 0.8rem }
.crib .actions { margin-top: 14px; padding-top: 14px; border-top: 1px solid var(--seam) }

.lookout h3 { margin: 2px 0; font-size: 1rem }
.lamps { display: flex; flex-wrap: wrap; gap: 0 14px; margin: 0; padding: 0; color: var(--faded) }
.lamps li { display: flex; align-items: center; gap: 6px; margin: 0 }
.lamps i { width: 10px; height: 10px; border-radius: 50%; background: var(--seam) }
.lit { color: var(--brass) }
.lit i { background: var(--brass); box-shadow: 0 0 8px var(--brass) }

/* Beside the map, the lamps go above the loop, where no number of cards can push them away. */
.lookout { order: -1; margin-bottom: 4px; padding-bottom: 6px; border-bottom: 1px solid var(--seam) }

@media (max-width: 940px) {
  .lookout { order: 0; border: 0 }
  .crib { flex: none; order: 2 }
  .crib .actions { margin: 0; padding-top: 8px; border: 0 }
}
