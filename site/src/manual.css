.manual { width: 42rem; max-width: calc(100vw - 20px); background: var(--panel); color: var(--cream) }
header { display: flex; align-items: center; justify-content: space-between }
h2 { font-size: 1.5rem }
h3 { margin: 14px 0 6px; font-size: 1.15rem }

dl { display: grid; grid-template-columns: max-content 1fr; gap: 6px 14px; margin: 0; line-height: 1.3 }
dt { display: flex; align-items: center; align-self: start; gap: 6px; color: var(--cream); font-weight: 700 }
dd { margin: 0; color: var(--faded) }

.crib { position: relative; flex: 1 1 0; overflow: hidden; container-type: size }
.crib dl { font-size: 0.8rem }
.crib .actions { margin-top: 18px }
i { width: 10px; height: 10px; border-radius: 50%; background: var(--seam) }
.lamps dt { color: var(--faded) }
.lamps .lit { color: var(--brass) }
.lit i { background: var(--brass); box-shadow: 0 0 8px var(--brass) }

/* With less room the crib says less, so that it's never cut off. */
@container (max-height: 290px) {
  .lamps { display: flex; flex-wrap: wrap }
  .lamps dd, .crib .actions { position: absolute; clip-path: inset(50%) }
}

@container (max-height: 84px) {
  .crib h3, .crib .lamps { position: absolute; clip-path: inset(50%) }
}

@media (max-width: 940px) {
  .crib { flex: none; container-type: normal }
}
