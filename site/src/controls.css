.controls { display: flex; flex-wrap: wrap; align-items: center; gap: 4px 12px }
.winding, .speeds { display: flex; gap: 2px }

.run {
  width: 7rem;
  border: 0;
  background: var(--brass);
  color: var(--ink);
  font-size: 1rem;
  font-weight: 700;
}

.run:hover:enabled { filter: brightness(1.1) }
input { flex: 1; width: auto; min-width: 0; max-width: none; accent-color: var(--brass) }
.speeds [aria-pressed="true"] { background: var(--seam); color: var(--brass) }

@media (max-width: 940px) {
  .controls { position: sticky; z-index: 4; bottom: 0; order: 3; padding-block: 8px; background: var(--shed) }
}

@media (max-width: 600px) {
  .controls { justify-content: space-between; column-gap: 2px; padding-block: 6px 2px }
  .run { width: 6rem }
  input { order: 1; flex-basis: 100% }
}
