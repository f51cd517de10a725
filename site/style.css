@import "stet/look";

@palette { color: #e9b949; gray: warm }

/* The page is an engine shed at night, so that the map and the cards stand out from it. */
:root {
  --font-heading: "Iowan Old Style", "Palatino Linotype", Palatino, Georgia, "Liberation Serif", serif;
  --shed: #16241f;
  --panel: #20332c;
  --seam: #385146;
  --cream: #f8f0db;
  --faded: #b3c2b4;
  --ink: #2a231b;
  --brass: #e9b949;
  --alarm: #d93a2b;
}

body { background: var(--shed) }

@media (prefers-reduced-motion: reduce) {
  * { animation: none !important }
}
