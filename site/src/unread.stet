// Saved text that this build can't read. A later build may have written it, so it's never given up.

// Copies the text to the first free key of NAME, NAME.2, NAME.3 and so on, unless one of them has
// it already. Returns that key, or none if there's no room.
pub fn set_aside(name: Str, text: Str) -> Text? {
  // No text that's in the browser is written over.
  claim before Storage.set(area, written, _) { last Storage.get(area, written) returned none }

  var place = Text(name), number = 1
  while Storage.get(:local, place) is some(other) {
    if other == text { return place }
    number += 1
    place = "{name}.{number}"
  }

  if Storage.set(:local, place, text) { place } else { none }
}
