// The keys that the page uses in the browser's storage. Players have texts under them, so none of
// them may change.

pub const logbook = "logbook"

// The landscapes that earlier builds saved together, and the copy of that text if it's unreadable.
pub const bundle = "shelf"
pub const unread_bundle = "shelf.unread"

// A folder has a key for each of many names.
pub table Folder | prefix: Str {
  // A landscape's text, by its id.
  landscape      | "landscape/"
  // An empty mark for a landscape that has been deleted, by its id.
  deleted        | "deleted/"
  // The copy of a landscape's unreadable text, by its id.
  unread         | "unread/"
  // An empty mark for a loss whose notice has been dismissed, by the key of the text's copy.
  dismissed      | "dismissed/"
}

pub fn Folder.key(self, name: Str) -> Text { "{@prefix}{name}" }

// These are in sorted order.
pub fn Folder.names(self) -> List<Text> {
  Storage.keys(:local).filter_map(key => Text(try key.strip_prefix(@prefix)))
}
