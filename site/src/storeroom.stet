// Keeps the shelf in the browser. Each landscape is read by itself, so one that can't be read costs
// no other. A new one gets a key of its own, so that tabs which add at once can't undo each other.
import json
import page
import storage
import widgets/toasts
import ./bundle
import ./shelf { Kept, Shelf }
import ./storage_keys { Folder }
import ./unread { Unread, may_replace }

// Each landscape's text, as it was last found in the browser.
var texts = read_texts()

var kept = first_shelf()
pub live landscapes = @kept.landscapes

// The ids of landscapes whose changes the browser has yet to take.
var unsaved = Set<Text>()

live other_tabs = storage.watch("", on.outside_change: read_again())

fn read_texts() -> Map<Text, Text> {
  var found = bundle.texts()
  for id in Folder.landscape.names() {
    if Storage.get(:local, Folder.landscape.key(id)) is some(text) { found[id] = text }
  }

  deleted = Set.of(Folder.deleted.names())
  found.retain((id, _) => not deleted.has(id))
  found
}

// An id starts with a count of those before it, so that the keys sort in the order that they came.
pub fn new_id() -> Text {
  count = Folder.landscape.names().size + Folder.deleted.names().size + @unsaved.size
  "{count.zero_pad(6)}-{page.uuid()}"
}

fn first_shelf() -> Shelf {
  var found = Shelf {}
  found.take_in(Map(), @texts)
  found
}

pub fn read_again() {
  bundle.read_again()
  newest = read_texts()
  if newest == @texts { return }
  @kept.take_in(@texts, newest)
  @texts = newest
}

// The texts of the landscapes that are left off the shelf, since they can't be read.
pub fn unreadable() -> List<Unread> {
  @texts
    .filter((id, _) => not @kept.landscapes.has(id))
    .map((id, text) => Unread { text, aside: Folder.unread.key(id) })
}

// Edits the newest shelf, and saves the landscapes that this changes.
pub fn change<R: Owned, E>(make_change: pure fn(edit Shelf) -> R fails E) -> R fails E {
  read_again()
  before = copy @kept.landscapes
  answer = make_change(edit @kept)
  for id in before.keys() + @kept.landscapes.keys() {
    if @kept.landscapes.get(id) != before.get(id) { @unsaved.add(id) }
  }

  @unsaved = Set.of(@unsaved.keys().filter(id => not save(id)))
  if @unsaved.is_empty() { warn_of_failure.stop() } else { warn_of_failure() }
  answer
}

action warn_of_failure() {
  skip if running

  text = "Your workshop’s changes couldn’t be saved on this device."
  _ = await toasts.show_with_button(text, "OK", kind: :error, duration: 0s)
}

fn save(id: Str) -> Bool {
  if @texts.get(id) is some(text) {
    as_read = json.try_decode<Kept>(text).map(it => json.encode(it))
    if not may_replace(text, as_read, Folder.unread.key(id)) { return false }
  }

  landscape = copy @kept.landscapes.get(id)
  is_saved = if bundle.has(id) {
    bundle.save(id, landscape)
  } else {
    Storage.set(:local, Folder.landscape.key(id), landscape.map(it => json.encode(it)))
  }

  // Without this mark, another tab's save at the same moment would bring the landscape back.
  if landscape is none { _ = Storage.set(:local, Folder.deleted.key(id), "") }
  read_again()
  is_saved
}
