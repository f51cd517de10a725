// The state of the puzzle that's on the screen.
import extra/sortable
import extra/undo { History }
import widgets/toasts
import ./atlas { levels }
import ./cards { Action, Card, Condition }
import ./design { Design }
import ./link
import ./notice
import ./program { Program }
import ./progress
import ./puzzle { Source }
import ./ride
import ./shelf { Refusal }
import ./storeroom

pub var history = History<Program>.new()

// A version of the open landscape, with the loop that it had then.
pub data Draft { design: Design, cards: List<Card> }

pub var is_building = false
pub var drafts = History<Draft>.new()
var last_gesture: Text? = none

// Another tab's changes to the loop come in whenever the engine is waiting at the start.
task follow_other_tabs {
  run while ride.is_waiting and puzzle.has_other_loop

  ride.abandon()
  load_loop()
}

// Its changes to the landscape come in at once, since any such change ends the journey.
task follow_other_makers {
  run while puzzle.has_other_design

  if puzzle.find(puzzle.level.id) is some(newer) {
    show(newer)
  } else {
    toasts.show("Another tab has deleted “{puzzle.level.title}”.")
    show(:atlas(0))
    @is_building = false
  }
}

pub fn open_level(index: Int) { open(levels[index].id) }

pub fn open(id: Str) {
  if id == puzzle.level.id { return }
  show(puzzle.find(id) else return)
  @is_building = false
  progress.note_open(puzzle.level.id)
}

fn show(take source: Source) {
  ride.forget()
  puzzle.set_source(source)
  @drafts.clear()
  @last_gesture = none
  load_loop()
}

// Puts a new landscape on the shelf, and opens it. Returns false if that's refused.
pub fn make(design: Design) -> Bool {
  id = storeroom.new_id()
  storeroom.change(it => it.add(id, design)) catch refusal {
    toasts.show(refusal.text(), kind: :warning)
    return false
  }

  open(id)
  @is_building = true
  true
}

// A link may be opened in a tab that nobody is looking at, so its notice stays until dismissed.
pub fn receive(text: Str) {
  new_id = storeroom.new_id()
  id = {
    parcel = link.unpack(text) else fail Refusal.damaged
    storeroom.change(it => it.receive(new_id, parcel))
  } catch refusal {
    toasts.show(refusal.text(), kind: :warning, duration: 0s)
    return
  }

  open(id)
}

pub fn delete(id: Str) {
  if id == puzzle.level.id { open_level(0) }
  storeroom.change(it => it.remove(id))
}

pub fn set_building(is_on: Bool) { @is_building = is_on }

// A change to the offer acts on the saved loop, which may be newer than the one on the screen.
fn current_draft() -> Draft? {
  :shelf(_, design) = puzzle.source else return none
  storeroom.read_again()
  Draft { design, cards: puzzle.newest_loop() }
}

// Changes that follow each other in one gesture, such as a stroke of paint, are undone together.
pub fn redesign(change: fn(edit Design), gesture: Text? = none) {
  before = current_draft() else return
  var changed = copy before.design
  change(edit changed)
  if changed == before.design or not save_design(changed, before.design) { return }
  if gesture is none or gesture != @last_gesture { @drafts.record(before) }
  @last_gesture = gesture
}

pub fn undo_design() {
  var earlier = current_draft() else return
  if @drafts.undo(edit earlier) { return_to(earlier) }
}

pub fn redo_design() {
  var later = current_draft() else return
  if @drafts.redo(edit later) { return_to(later) }
}

// Cards that left the loop with their offer come back with it, unless the loop was edited since.
fn return_to(draft: Draft) {
  seen = (current_draft() else return).design
  @last_gesture = none
  if not save_design(draft.design, seen) { return }
  if puzzle.loop_cards != draft.cards
      and puzzle.loop_cards == draft.cards.filter(card => seen.offers(card)) {
    switch_to(Program(draft.cards))
  }
}

// If this is refused, follow_other_makers brings in what the other tab has saved.
fn save_design(changed: Design, seen: Design) -> Bool {
  if not puzzle.save_design(changed, seen) {
    toasts.show("Another tab had changed this landscape, so your last edit wasn’t made.")
    return false
  }

  ride.forget()
  notice.note_edit()

  // The loop's undo steps may hold a card that's no longer offered.
  if changed.actions != seen.actions or changed.signs != seen.signs or puzzle.has_other_loop {
    load_loop()
  }

  true
}

pub fn add_card(action: Action) { rewrite(it => it.add(Card { action })) }

pub fn remove_card(id: Int) { rewrite(it => it.remove(id)) }

pub fn move_card(move: sortable.Move<Int>) { rewrite(it => it.reorder(move)) }

pub fn set_condition(id: Int, condition: Condition) {
  rewrite(it => it.set_condition(id, condition))
}

pub fn clear_cards() { rewrite(it => it.clear()) }

pub fn bring_back(cards: [Card]) { rewrite(it => it = Program(cards)) }

fn rewrite(change: fn(edit Program)) {
  var changed = copy puzzle.written
  change(edit changed)
  if changed == puzzle.written { return }
  @history.record(puzzle.written)
  switch_to(changed)
}

pub fn undo_edit() {
  var earlier = copy puzzle.written
  if @history.undo(edit earlier) { switch_to(earlier) }
}

pub fn redo_edit() {
  var later = copy puzzle.written
  if @history.redo(edit later) { switch_to(later) }
}

// An edit to a loop that's out of date isn't made, since it would erase another tab's work.
fn switch_to(take changed: Program) {
  ride.abandon()
  notice.note_edit()
  if not puzzle.save_loop(changed) {
    load_loop()
    toasts.show("Another tab had changed this loop. Here it is, without your last edit.")
  }
}

fn load_loop() {
  @history.clear()
  puzzle.load_loop()
}
