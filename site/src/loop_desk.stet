// Edits to the loop, and their undo steps.
import extra/sortable
import extra/undo { History }
import widgets/toasts
import ./cards { Action, Card, Condition }
import ./notice
import ./program { Program }
import ./puzzle
import ./ride

var history = History<Program>.new()

pub live can_undo = @history.can_undo()
pub live can_redo = @history.can_redo()

// Another tab's changes to the loop come in whenever the engine is waiting at the start.
task follow_other_tabs {
  run while ride.is_waiting and puzzle.has_other_loop

  ride.abandon()
  load_loop()
}

pub fn add_card(action: Action) { rewrite(it => it.add(Card { action })) }

pub fn remove_card(id: Int) { rewrite(it => it.remove(id)) }

pub fn move_card(move: sortable.Move<Int>) { rewrite(it => it.reorder(move)) }

pub fn set_condition(id: Int, condition: Condition) {
  rewrite(it => it.set_condition(id, condition))
}

pub fn clear_cards() { rewrite(it => it.clear()) }

pub fn bring_back(cards: [Card]) { rewrite(it => it = Program(cards)) }

fn rewrite(change: fn(edit Program)) {
  var changed = copy puzzle.written
  change(edit changed)
  if changed == puzzle.written { return }
  @history.record(puzzle.written)
  switch_to(changed)
}

pub fn undo() {
  var earlier = copy puzzle.written
  if @history.undo(edit earlier) { switch_to(earlier) }
}

pub fn redo() {
  var later = copy puzzle.written
  if @history.redo(edit later) { switch_to(later) }
}

// An edit to a loop that's out of date isn't made, since it would erase another tab's work.
// This adds no step to undo.
pub fn switch_to(take changed: Program) {
  ride.abandon()
  notice.note_edit()
  if not puzzle.save_loop(changed) {
    load_loop()
    toasts.show("Another tab had changed this loop. Here it is, without your last edit.")
  }
}

// Brings in the saved loop. The undo steps would lead back to another, so they go.
pub fn load_loop() {
  @history.clear()
  puzzle.load_loop()
}
