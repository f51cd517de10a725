// Saved text that this build can't read. A later build may have written it, so it's never given up.

// `aside` is the name that the text is to be set aside under.
pub data Unread { text: Text, aside: Text }

// Copies the text to the first free key of NAME, NAME.2, NAME.3 and so on, unless one of them has
// it already. Returns that key, or none if there's no room.
pub fn set_aside(name: Str, text: Str) -> Text? {
  // No text that's in the browser is written over.
  claim before Storage.set(area, written, _) { last Storage.get(area, written) returned none }

  var key = Text(name), number = 1
  while Storage.get(:local, key) is some(other) {
    if other == text { return key }
    number += 1
    key = "{name}.{number}"
  }

  if Storage.set(:local, key, text) { key } else { none }
}

// Whether a save may write over this text. `as_read` is what this build read in it, written out
// again. If anything was lost in the reading, even one field, the text is set aside first.
pub fn may_replace(text: Str, as_read: Text?, aside: Str) -> Bool {
  as_read == text or set_aside(aside, text) is not none
}
