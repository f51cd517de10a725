.does-lift, .does-lay, .does-unlay { --tint: #7db7e0 }
.does-swing_left, .does-swing_right { --tint: #f0c24f }
.does-flip { --tint: #b9a0ea }
.does-swap { --tint: #74cba4 }
.does-drive { --tint: #ee8a74 }

.editor { display: flex; flex-direction: column; gap: 6px; min-height: 0; outline: 0 }
header { display: flex; align-items: center }
h3 { margin: 0; font-size: 1.15rem }
.tally { flex: 1; margin: 0 10px }
.tally, .advice, .blank { color: var(--faded); font-size: 0.82rem }
.advice { margin: 0 }
.blank { padding: 2rem 1rem; border: 2px dashed var(--seam); border-radius: 10px; text-align: center }
.rack { flex: 0 1 auto; min-height: 5rem; margin-inline: -6px; padding: 4px 6px; overflow-y: auto }
.recall { flex: none; border: 1px solid var(--seam); color: var(--brass) }

/* An arrow runs from the last card back up to the first. */
.loop { position: relative; padding-left: 22px }

.loop::before {
  content: "";
  position: absolute;
  inset: 17px auto 17px 0;
  width: 18px;
  border: 2px solid var(--brass);
  border-right: 0;
  border-radius: 12px 0 0 12px;
}

.loop::after {
  content: "";
  position: absolute;
  top: 12px;
  left: 12px;
  border: 6px solid transparent;
  border-right: 0;
  border-left: 9px solid var(--brass);
}

.loop :global(ul) { gap: 4px }

.loop :global(li) {
  gap: 0;
  min-height: 0;
  padding: 0;
  border: 0;
  border-radius: 7px;
  background: var(--seam);
}

.ticket {
  display: flex;
  flex: 1;
  align-items: center;
  gap: 7px;
  min-width: 0;
  height: 36px;
  border-radius: 7px;
  background: var(--cream);
  color: var(--ink);
  scroll-margin-block: 4px;
}

.ticket b { flex: 1; white-space: nowrap }

.position {
  display: grid;
  flex: none;
  place-items: center;
  align-self: stretch;
  width: 26px;
  border-radius: 7px 0 0 7px;
  background: var(--tint);
  font-size: 0.8rem;
  font-weight: 700;
}

.ticket[aria-current="step"] { background: var(--tint); box-shadow: 0 0 0 2px white }
.ticket.skipped { background: #b9b8aa; box-shadow: none }
.ticket.skipped b { text-decoration: line-through }
.ticket.culprit { background: #ffcabf; box-shadow: 0 0 0 3px var(--alarm) }

select {
  width: auto;
  min-width: 0;
  height: 26px;
  min-height: 0;
  padding-block: 0;
  border: 1px dashed #8d826a;
  border-radius: 13px;
  background-color: transparent;
  box-shadow: none;
  color: #554b3a;
  color-scheme: light;
  font-size: 0.78rem;
  field-sizing: content;
}

select.set { padding-inline: 10px; border: 0; background: var(--ink); color: var(--cream) }
option { background: var(--cream); color: var(--ink) }
.discard { display: grid; flex: none; place-items: center; width: 28px; height: 100%; opacity: 0.6 }
.discard:hover { opacity: 1 }

.tray { display: flex; gap: 5px }

.tray button {
  display: flex;
  flex: 1;
  flex-direction: column;
  align-items: center;
  justify-content: start;
  gap: 4px;
  min-width: 0;
  height: 70px;
  padding: 8px 6px 0;
  border-top: 7px solid var(--tint);
  border-radius: 7px;
  background: var(--cream);
  color: var(--ink);
  font-size: 0.76rem;
  font-weight: 700;
  line-height: 1.1;
  text-align: center;
  white-space: normal;
  transition: translate 0.12s;
}

.tray span { width: min-content }
.tray :global(svg) { width: 20px; height: 20px }
.tray button:hover:enabled { translate: 0 -3px }

/* Eight cards still make one row, so a long label takes the room that a short one can spare. */
.tray:has(> :nth-child(8)) { gap: 3px }
.tray:has(> :nth-child(8)) button { min-width: min-content; padding-inline: 2px }

@media (max-width: 600px) {
  header { margin-bottom: -6px }
}

/* On a phone, the longest condition needs the icon's room. */
@media (max-width: 440px) {
  .ticket:has(select) { gap: 5px }
  .ticket:has(select) > :global(svg) { display: none }
}
