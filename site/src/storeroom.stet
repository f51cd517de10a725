// Keeps the shelf in the browser. Each landscape is read by itself, so one that can't be read costs
// no other. A new one gets a key of its own, so that tabs which add at once can't undo each other.
import json { Json, RawJson }
import page
import storage
import widgets/toasts
import ./shelf { Kept, Shelf }
import ./unread { set_aside }

// Earlier builds kept every landscape under the one key "shelf". Those stay there, where a tab that
// still has such a build can go on with them.
data Bundle { landscapes: Map<Text, RawJson> = Map() }

Bundle is Json { is_saved = true }

// What was last found under that key, the last bundle that could be read, and each landscape's
// text.
var bundle_text = Storage.get(:local, "shelf")
var bundle = read_bundle() else Bundle {}
var texts = read_texts()

pub var kept = first_shelf()

// The ids of landscapes whose changes the browser has yet to take.
var unsaved = Set<Text>()

// The texts that couldn't be read when the page opened, and haven't been dismissed.
pub var losses = find_losses()

live other_tabs = storage.watch("", on.outside_change: read_again())

fn read_bundle() -> Bundle? { json.try_decode<Bundle>(@bundle_text else return Bundle {}) }

// What follows the prefix in each key that has it, in sorted order.
fn ids_under(prefix: Str) -> List<Text> {
  Storage.keys(:local).filter_map(name => Text(try name.strip_prefix(prefix)))
}

fn read_texts() -> Map<Text, Text> {
  var found = Map<Text, Text>()
  for id, landscape in @bundle.landscapes { found[id] = landscape.json() }
  for id in ids_under("landscape/") {
    if Storage.get(:local, "landscape/{id}") is some(text) { found[id] = text }
  }

  deleted = Set.of(ids_under("deleted/"))
  found.retain((id, _) => not deleted.has(id))
  found
}

// An id starts with a count of those before it, so that the keys sort in the order that they came.
pub fn new_id() -> Text {
  count = ids_under("landscape/").size + ids_under("deleted/").size + @unsaved.size
  "{count.zero_pad(6)}-{page.uuid()}"
}

fn first_shelf() -> Shelf {
  var found = Shelf {}
  found.take_in(Map(), @texts)
  found
}

pub fn read_again() {
  found = Storage.get(:local, "shelf")
  if found != @bundle_text {
    @bundle_text = found
    if read_bundle() is some(newer) { @bundle = newer }
  }

  newest = read_texts()
  if newest == @texts { return }
  @kept.take_in(@texts, newest)
  @texts = newest
}

// Edits the newest shelf, and saves the landscapes that this changes.
pub fn change<R: Owned, E>(make_change: pure fn(edit Shelf) -> R fails E) -> R fails E {
  read_again()
  before = copy @kept.landscapes
  answer = make_change(edit @kept)
  for id in before.keys() + @kept.landscapes.keys() {
    if @kept.landscapes.get(id) != before.get(id) { @unsaved.add(id) }
  }

  @unsaved = Set.of(@unsaved.keys().filter(id => not save(id)))
  if @unsaved.is_empty() { warn_of_failure.stop() } else { warn_of_failure() }
  answer
}

action warn_of_failure() {
  skip if running

  text = "Your workshop’s changes couldn’t be saved on this device."
  _ = await toasts.show_with_button(text, "OK", kind: :error, duration: 0s)
}

fn save(id: Str) -> Bool {
  if @texts.get(id) is some(text) {
    as_read = json.try_decode<Kept>(text).map(it => json.encode(it))
    if not may_replace(text, as_read, "unread/{id}") { return false }
  }

  landscape = copy @kept.landscapes.get(id)
  is_saved = if @bundle.landscapes.has(id) {
    save_in_bundle(id, landscape)
  } else {
    Storage.set(:local, "landscape/{id}", landscape.map(it => json.encode(it)))
  }

  // Without this mark, another tab's save at the same moment would bring the landscape back.
  if landscape is none { _ = Storage.set(:local, "deleted/{id}", "") }
  read_again()
  is_saved
}

fn save_in_bundle(id: Str, landscape: Kept?) -> Bool {
  if @bundle_text is some(text) and not may_replace(text, json.encode(@bundle), "shelf.unread") {
    return false
  }

  var changed = copy @bundle
  if landscape is some(it) {
    changed.landscapes[id] = json.encode_raw(it)
  } else {
    changed.landscapes.retain((other, _) => other != id)
  }

  written = json.encode(changed)
  if not Storage.set(:local, "shelf", written) { return false }
  @bundle_text = written
  @bundle = changed
  true
}

// If anything in a text was lost in the reading, even one field, the text is set aside first.
fn may_replace(text: Str, as_read: Text?, aside: Str) -> Bool {
  as_read == text or set_aside(aside, text) is not none
}

// `aside` is the key of the text's copy, unless there was no room for one.
pub data Loss { is_whole_shelf: Bool, aside: Text? }

// The text also stays where it is, for a build that can read it.
fn find_losses() -> List<Loss> {
  var found = List<Loss>()
  if read_bundle() is none and @bundle_text is some(text) {
    found.push(Loss { is_whole_shelf: true, aside: set_aside("shelf.unread", text) })
  }

  for id, text in @texts {
    if @kept.landscapes.has(id) { continue }
    found.push(Loss { is_whole_shelf: false, aside: set_aside("unread/{id}", text) })
  }

  found.filter(loss => not (loss.aside is some(name) and is_dismissed(name)))
}

fn is_dismissed(aside: Str) -> Bool { Storage.get(:local, "dismissed/{aside}") is not none }

// If a dismissal can't be saved, the notice just comes back on the next visit.
pub fn dismiss_losses() {
  for loss in @losses {
    if loss.aside is some(name) { _ = Storage.set(:local, "dismissed/{name}", "") }
  }

  @losses = []
}
