// Keeps the logbook in the browser.
import storage
import ./logbook { Logbook }
import ./storage_keys

live saved = storage.slot(storage_keys.logbook, Logbook {})

pub live book = @saved.value
pub live is_unreadable = @saved.is_unreadable

// Edits the newest logbook, and saves it. Before the slot saves over text that it can't read, it
// copies that to the first free key of logbook.unread, logbook.unread.2 and so on.
pub fn change<R: Owned>(make_change: pure fn(edit Logbook) -> R) -> R { @saved.change(make_change) }

// The next visit starts on this landscape.
pub fn note_open(id: Text) { change(it => it.open = copy id) }
