.catalog { width: 34rem; max-width: calc(100vw - 20px); background: var(--panel); color: var(--cream) }
header { display: flex; align-items: center; gap: 12px }
header p { flex: 1 }
h2 { margin: 0; font-size: 1.5rem }
h3 { margin: 16px 0 6px; font-size: 1.15rem }
p { margin: 6px 0 0; font-size: 0.85rem }

.starts { display: flex; flex-wrap: wrap; gap: 8px; margin-top: 10px }
.starts button { max-width: 100% }
.starts span { overflow: hidden; text-overflow: ellipsis }

ul { display: grid; grid-template-columns: minmax(0, 1fr); gap: 4px; margin: 0; padding: 0; outline: 0 }
li { display: flex; align-items: center; gap: 4px; margin: 0 }

.listing {
  display: flex;
  flex: 1;
  align-items: center;
  gap: 10px;
  min-width: 0;
  padding: 8px 12px;
  border-radius: 7px;
  background: var(--shed);
}

.listing:hover { background: var(--seam) }
.listing[aria-current="true"] { box-shadow: inset 0 0 0 2px var(--brass) }
.listing b { flex: 1; text-align: start; white-space: normal; overflow-wrap: anywhere }
.listing small { color: var(--faded); white-space: nowrap }
