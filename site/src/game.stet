// Goes from one landscape to another, and makes, receives and deletes them.
import widgets/toasts
import ./atlas { levels }
import ./build_desk
import ./design { Design }
import ./link
import ./loop_desk
import ./progress
import ./puzzle { Source }
import ./ride
import ./shelf { Refusal }
import ./storeroom

// Another tab's changes to the landscape come in at once, since any such change ends the journey.
task follow_other_makers {
  run while puzzle.has_other_design

  if puzzle.find(puzzle.level.id) is some(newer) {
    show(newer)
  } else {
    toasts.show("Another tab has deleted “{puzzle.level.title}”.")
    show(:atlas(0))
    build_desk.set_open(false)
  }
}

pub fn open_level(index: Int) { open(levels[index].id) }

pub fn open(id: Str) {
  if id == puzzle.level.id { return }
  show(puzzle.find(id) else return)
  build_desk.set_open(false)
  progress.note_open(puzzle.level.id)
}

fn show(take source: Source) {
  ride.forget()
  puzzle.set_source(source)
  build_desk.forget_history()
  loop_desk.load_loop()
}

// Puts a new landscape on the shelf, and opens it. Returns false if that's refused.
pub fn make(design: Design) -> Bool {
  id = storeroom.new_id()
  storeroom.change(it => it.add(id, design)) catch refusal {
    toasts.show(refusal.text(), kind: :warning)
    return false
  }

  open(id)
  build_desk.set_open(true)
  true
}

// A link may be opened in a tab that nobody is looking at, so its notice stays until dismissed.
pub fn receive(text: Str) {
  new_id = storeroom.new_id()
  id = {
    parcel = link.unpack(text) else fail Refusal.damaged
    storeroom.change(it => it.receive(new_id, parcel))
  } catch refusal {
    toasts.show(refusal.text(), kind: :warning, duration: 0s)
    return
  }

  open(id)
}

pub fn delete(id: Str) {
  if id == puzzle.level.id { open_level(0) }
  storeroom.change(it => it.remove(id))
}
