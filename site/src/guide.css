/* The levels are drawn as stops on a line. */
.levels { min-width: 0; margin-inline: auto }

.levels :global([role="tablist"]) {
  gap: 0;
  border: 0;
  background: linear-gradient(var(--seam) 0 0) center 18px / 92% 4px no-repeat;
  box-shadow: none;
}

.levels :global([role="tab"]) {
  position: relative;
  display: flex;
  flex: 1 1 auto;
  flex-direction: column;
  align-items: center;
  gap: 3px;
  width: 44px;
  min-width: 0;
  height: auto;
  margin: 0;
  padding: 7px 0 2px;
  border: 0;
  background: none;
  box-shadow: none;
  font-size: 0.6rem;
  line-height: 1;
}

.halt {
  display: grid;
  place-items: center;
  width: 26px;
  height: 26px;
  border-radius: 50%;
  background: var(--seam);
  color: var(--cream);
  font-size: 0.8rem;
  font-weight: 700;
}

.halt.crossed { background: var(--brass); color: var(--ink) }
.levels :global([aria-selected="true"]) .halt { box-shadow: 0 0 0 2px var(--shed), 0 0 0 4px var(--cream) }
.stars { color: #50695d; font-family: var(--font-sans); white-space: nowrap }
.earned { color: var(--brass) }

.brief {
  grid-area: brief;
  margin-bottom: 10px;
  padding: 10px 14px 12px;
  border-radius: 12px;
  background: var(--panel);
}

header { display: flex; align-items: center; justify-content: space-between }
h2 { margin: 0; font-size: 1.45rem; overflow-wrap: anywhere }
h2.long { font-size: 1.15rem }
header .stars { margin-left: 8px }
header button { padding: 4px 0 4px 12px; color: var(--brass); text-decoration: underline }
p { margin: 4px 0 0; line-height: 1.4 }
.deeds { display: flex; align-items: center; justify-content: space-between; gap: 8px; margin-top: 6px }
.deeds [aria-pressed="true"] { background: var(--brass); color: var(--ink) }
.clue { margin-top: 8px; color: var(--brass) }

@media (max-width: 940px) {
  .levels { order: 1; width: 100%; margin-bottom: 8px }
}

/* On a phone, this leaves room on the first screen for the top of the loop. */
@media (max-width: 600px) {
  .levels { margin-bottom: 4px }
  .brief { margin-bottom: 8px; padding: 4px 10px 8px }
  h2 { font-size: 1.2rem }
  h2.long { font-size: 0.9rem; line-height: 1.15 }
  .deeds { margin-top: 2px }
  p { margin-top: 0; font-size: 0.875rem; line-height: 1.3 }
}
