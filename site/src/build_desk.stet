// Changes to a made landscape, and their undo steps.
import extra/undo { History }
import widgets/toasts
import ./cards { Card }
import ./design { Design }
import ./loop_desk
import ./notice
import ./program { Program }
import ./puzzle
import ./ride
import ./storeroom

// A version of the open landscape, with the loop that it had then.
data Draft { design: Design, cards: List<Card> }

// The Loop desk is on the screen whenever this one isn't.
pub var is_open = false

var history = History<Draft>.new()
var last_gesture: Text? = none

pub live can_undo = @history.can_undo()
pub live can_redo = @history.can_redo()

pub fn set_open(is_open: Bool) { @is_open = is_open }

pub fn forget_history() {
  @history.clear()
  @last_gesture = none
}

// A change to the offer acts on the saved loop, which may be newer than the one on the screen.
fn current_draft() -> Draft? {
  :shelf(_, design) = puzzle.source else return none
  storeroom.read_again()
  Draft { design, cards: puzzle.newest_loop() }
}

// Changes that follow each other in one gesture, such as a stroke of paint, are undone together.
pub fn redesign(change: fn(edit Design), gesture: Text? = none) {
  before = current_draft() else return
  var changed = copy before.design
  change(edit changed)
  if changed == before.design or not save_design(changed, before.design) { return }
  if gesture is none or gesture != @last_gesture { @history.record(before) }
  @last_gesture = gesture
}

pub fn undo() {
  var earlier = current_draft() else return
  if @history.undo(edit earlier) { return_to(earlier) }
}

pub fn redo() {
  var later = current_draft() else return
  if @history.redo(edit later) { return_to(later) }
}

// Cards that left the loop with their offer come back with it, unless the loop was edited since.
fn return_to(draft: Draft) {
  seen = (current_draft() else return).design
  @last_gesture = none
  if not save_design(draft.design, seen) { return }
  if puzzle.loop_cards != draft.cards
      and puzzle.loop_cards == draft.cards.filter(card => seen.offers(card)) {
    loop_desk.switch_to(Program(draft.cards))
  }
}

// If this is refused, game.follow_other_makers brings in what the other tab has saved.
fn save_design(changed: Design, seen: Design) -> Bool {
  if not puzzle.save_design(changed, seen) {
    toasts.show("Another tab had changed this landscape, so your last edit wasn’t made.")
    return false
  }

  ride.forget()
  notice.note_edit()

  // The loop's undo steps may hold a card that's no longer offered.
  if changed.actions != seen.actions or changed.signs != seen.signs or puzzle.has_other_loop {
    loop_desk.load_loop()
  }

  true
}
