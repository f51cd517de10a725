// Earlier builds kept every landscape in one text. Those landscapes stay there, where a tab that
// still has such a build can go on with them. No new one is ever added.
import json { Json, RawJson }
import ./shelf { Kept }
import ./storage_keys
import ./unread { Unread, may_replace }

data Bundle { landscapes: Map<Text, RawJson> = Map() }

Bundle is Json { is_saved = true }

// The text that was last found in the browser, and the last bundle that could be read.
var last_text = Storage.get(:local, storage_keys.bundle)
var last_read = decode(@last_text) else Bundle {}

fn decode(text: Text?) -> Bundle? { json.try_decode<Bundle>(text else return Bundle {}) }

pub fn has(id: Str) -> Bool { @last_read.landscapes.has(id) }

// Each landscape's text, by its id.
pub fn texts() -> Map<Text, Text> {
  var found = Map<Text, Text>()
  for id, landscape in @last_read.landscapes { found[id] = landscape.json() }
  found
}

pub fn read_again() {
  found = Storage.get(:local, storage_keys.bundle)
  if found == @last_text { return }
  @last_text = found
  if decode(found) is some(newer) { @last_read = newer }
}

// The whole text, if it's so damaged that its landscapes can't be told apart.
pub fn unreadable() -> Unread? {
  if decode(@last_text) is not none { return none }
  Unread { text: try @last_text, aside: storage_keys.unread_bundle }
}

// Saves a landscape, or removes it if it's none. Returns false if the browser won't take that.
pub fn save(id: Str, landscape: Kept?) -> Bool {
  if @last_text is some(text)
      and not may_replace(text, json.encode(@last_read), storage_keys.unread_bundle) {
    return false
  }

  var changed = copy @last_read
  if landscape is some(it) {
    changed.landscapes[id] = json.encode_raw(it)
  } else {
    changed.landscapes.retain((other, _) => other != id)
  }

  written = json.encode(changed)
  if not Storage.set(:local, storage_keys.bundle, written) { return false }
  @last_text = written
  @last_read = changed
  true
}
