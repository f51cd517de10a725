.report { display: flex; flex-wrap: wrap; gap: 10px }
.news, .roster { min-height: 104px; border-radius: 12px; background: var(--panel) }
.news { display: flex; flex: 99 1 280px; align-items: center; padding: 8px 16px; overflow-wrap: anywhere }
.news.won { gap: 10px; justify-content: space-between; box-shadow: inset 0 0 0 2px var(--brass) }
.onward { flex: none; border: 0; background: var(--cream); color: var(--ink); font-weight: 700 }
strong { color: var(--brass); text-align: right }
.news.failed { background: #5a211b }
h3 { margin: 0; font-size: 1.2rem }
p { margin: 2px 0 0; opacity: 0.88 }

.roster {
  display: grid;
  flex: 1 1 356px;
  grid-template-columns: repeat(7, minmax(0, 1fr));
  gap: 2px;
  margin: 0;
  padding: 7px;
  list-style: none;
}

li { display: grid; grid-template-rows: 20px 1fr 18px; place-items: center; margin: 0; border-radius: 7px }
li.apart { background: var(--seam) }
li svg { width: 40px; max-width: 100% }
li small { color: var(--brass); font-size: 0.72rem }

@media (min-width: 1120px) {
  .report { flex: 1; max-height: 160px }
}

/* Beside the roster, any news has to fit in the height that the map leaves, or it would push itself
   and the tray out of the window. */
@media (min-width: 941px) {
  .news { flex-basis: 260px }
  .roster { flex-basis: 290px }
  .news.won { padding: 4px 12px }
  .won h3 { font-size: 1.05rem; line-height: 1.2 }
  .won h3.long { font-size: 0.95rem }
  .won p { font-size: 0.85rem; line-height: 1.3 }
  .onward, strong { flex: none; width: 5.75rem; height: auto; padding: 6px 8px; line-height: 1.2; white-space: normal }
}

/* In one column, the news stays under the map, and the roster goes below the loop. */
@media (max-width: 940px) {
  .report { display: contents }
  .news { flex: none; min-height: 88px; margin-block: 8px }
  .roster { flex: none; order: 1; margin-bottom: 8px }
}

/* On a phone, any news fits in a heading and two lines, so the cards below it hold still. */
@media (max-width: 600px) {
  .news { min-height: 66px; padding: 4px 10px }
  .onward, strong { flex: none; width: 5.5rem; height: auto; padding: 4px 8px; white-space: normal }
  h3 { font-size: 1rem }
  h3.long { font-size: 0.8rem; line-height: 1.2; word-break: break-all }
  p, .onward, strong { font-size: 0.8rem; line-height: 1.3 }
}
