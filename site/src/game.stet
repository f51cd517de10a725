// The state of the puzzle that's on the screen.
import extra/sortable
import extra/undo { History }
import widgets/toasts
import ./atlas { levels }
import ./cards { Action, Card, Condition }
import ./design { Design }
import ./link
import ./motion
import ./notice
import ./playback { Mode, Playback, Speed }
import ./program { Program }
import ./progress
import ./puzzle { Source }
import ./shelf { Refusal }
import ./storeroom
import ./trail { Trail }

pub var history = History<Program>.new()
pub live trip = puzzle.level.journey(puzzle.loop_cards)

// A version of the open landscape, with the loop that it had then.
pub data Draft { design: Design, cards: List<Card> }

pub var is_building = false
pub var drafts = History<Draft>.new()
var last_gesture: Text? = none

var shown = Playback {}
pub var speed = Speed.steady

pub live mode = @shown.mode
pub live steps_done = @shown.steps_done
pub live steps_begun = @shown.steps_begun()
pub live is_waiting = @mode == :paused and @steps_begun == 0
pub live current_step = @trip.steps.get(@steps_begun - 1)
pub live is_over = @steps_done > 0 and @steps_done == @trip.steps.size
pub live ending = @trip.ending_after(@steps_done)
pub live has_arrived = @ending == :arrived
pub live railway = @trip.railway_after(@steps_done)
pub live scene = motion.scene_at(@trip, @shown.steps_done, @shown.fraction)
pub live trail = Trail(@trip, puzzle.loop_cards, @steps_done)

// The trail of the loop that was tried before this one stays on the map, to be compared with.
var previous_trail: Trail? = none

// While the engine waits at the start, the map has the last attempt, which may be of this loop.
pub live old_trail = if @is_waiting { last_attempt() } else { @previous_trail }

fn last_attempt() -> Trail? {
  if @shown.furthest > 0 {
    Trail(@trip, puzzle.loop_cards, @shown.furthest)
  } else {
    @previous_trail
  }
}

task animate {
  run while @mode != :paused

  var last_frame = await Window.next_frame()
  loop {
    now = await Window.next_frame()

    // A hidden tab gets no frames, so a long gap counts as a short one.
    seconds = min(now - last_frame, 100.0) / 1000.0
    last_frame = now
    @shown.advance(seconds * @speed.factor, @trip.steps)
  }
}

task note_arrival {
  run while @has_arrived

  puzzle.note_crossing()
}

// Another tab's changes to the loop come in whenever the engine is waiting at the start.
task follow_other_tabs {
  run while @is_waiting and puzzle.has_other_loop

  abandon_trip()
  load_loop()
}

// Its changes to the landscape come in at once, since any such change ends the journey.
task follow_other_makers {
  run while puzzle.has_other_design

  if puzzle.find(puzzle.level.id) is some(newer) {
    show(newer)
  } else {
    toasts.show("Another tab has deleted “{puzzle.level.title}”.")
    show(:atlas(0))
    @is_building = false
  }
}

pub fn open_level(index: Int) { open(levels[index].id) }

pub fn open(id: Str) {
  if id == puzzle.level.id { return }
  show(puzzle.find(id) else return)
  @is_building = false
  progress.note_open(puzzle.level.id)
}

fn show(take source: Source) {
  forget_trip()
  puzzle.set_source(source)
  @drafts.clear()
  @last_gesture = none
  load_loop()
}

fn forget_trip() {
  @shown = Playback {}
  @previous_trail = none
}

// Puts a new landscape on the shelf, and opens it. Returns false if that's refused.
pub fn make(design: Design) -> Bool {
  id = storeroom.new_id()
  storeroom.change(it => it.add(id, design)) catch refusal {
    toasts.show(refusal.text(), kind: :warning)
    return false
  }

  open(id)
  @is_building = true
  true
}

// A link may be opened in a tab that nobody is looking at, so its notice stays until dismissed.
pub fn receive(text: Str) {
  new_id = storeroom.new_id()
  id = {
    parcel = link.unpack(text) else fail Refusal.damaged
    storeroom.change(it => it.receive(new_id, parcel))
  } catch refusal {
    toasts.show(refusal.text(), kind: :warning, duration: 0s)
    return
  }

  open(id)
}

pub fn delete(id: Str) {
  if id == puzzle.level.id { open_level(0) }
  storeroom.change(it => it.remove(id))
}

pub fn set_building(is_on: Bool) { @is_building = is_on }

// A change to the offer acts on the saved loop, which may be newer than the one on the screen.
fn current_draft() -> Draft? {
  :shelf(_, design) = puzzle.source else return none
  storeroom.read_again()
  Draft { design, cards: puzzle.newest_loop() }
}

// Changes that follow each other in one gesture, such as a stroke of paint, are undone together.
pub fn redesign(change: fn(edit Design), gesture: Text? = none) {
  before = current_draft() else return
  var changed = copy before.design
  change(edit changed)
  if changed == before.design or not save_design(changed, before.design) { return }
  if gesture is none or gesture != @last_gesture { @drafts.record(before) }
  @last_gesture = gesture
}

pub fn undo_design() {
  var earlier = current_draft() else return
  if @drafts.undo(edit earlier) { return_to(earlier) }
}

pub fn redo_design() {
  var later = current_draft() else return
  if @drafts.redo(edit later) { return_to(later) }
}

// Cards that left the loop with their offer come back with it, unless the loop was edited since.
fn return_to(draft: Draft) {
  seen = (current_draft() else return).design
  @last_gesture = none
  if not save_design(draft.design, seen) { return }
  if puzzle.loop_cards != draft.cards
      and puzzle.loop_cards == draft.cards.filter(card => seen.offers(card)) {
    switch_to(Program(draft.cards))
  }
}

// If this is refused, follow_other_makers brings in what the other tab has saved.
fn save_design(changed: Design, seen: Design) -> Bool {
  if not puzzle.save_design(changed, seen) {
    toasts.show("Another tab had changed this landscape, so your last edit wasn’t made.")
    return false
  }

  forget_trip()
  notice.note_edit()

  // The loop's undo steps may hold a card that's no longer offered.
  if changed.actions != seen.actions or changed.signs != seen.signs or puzzle.has_other_loop {
    load_loop()
  }

  true
}

pub fn run_or_pause() {
  if @trip.steps.is_empty() { return }
  if @is_over { wind_to(0) }
  @shown.mode = if @mode == :running { :paused } else { :running }
}

// A press that comes while a step is still playing finishes it at once, so that each press counts.
pub fn step() {
  if @mode == :stepping { wind_to(@steps_done + 1) }
  if @steps_done < @trip.steps.size { @shown.mode = :stepping }
}

pub fn step_back() { wind_to(@steps_begun - 1) }

pub fn wind_to(step_count: Int) { @shown.wind_to(step_count.clamp(0, @trip.steps.size)) }

pub fn set_speed(chosen: Speed) { @speed = chosen }

pub fn add_card(action: Action) { rewrite(it => it.add(Card { action })) }

pub fn remove_card(id: Int) { rewrite(it => it.remove(id)) }

pub fn move_card(move: sortable.Move<Int>) { rewrite(it => it.reorder(move)) }

pub fn set_condition(id: Int, condition: Condition) {
  rewrite(it => it.set_condition(id, condition))
}

pub fn clear_cards() { rewrite(it => it.clear()) }

pub fn bring_back(cards: [Card]) { rewrite(it => it = Program(cards)) }

fn rewrite(change: fn(edit Program)) {
  var changed = copy puzzle.written
  change(edit changed)
  if changed == puzzle.written { return }
  @history.record(puzzle.written)
  switch_to(changed)
}

pub fn undo_edit() {
  var earlier = copy puzzle.written
  if @history.undo(edit earlier) { switch_to(earlier) }
}

pub fn redo_edit() {
  var later = copy puzzle.written
  if @history.redo(edit later) { switch_to(later) }
}

// An edit to a loop that's out of date isn't made, since it would erase another tab's work.
fn switch_to(take changed: Program) {
  abandon_trip()
  notice.note_edit()
  if not puzzle.save_loop(changed) {
    load_loop()
    toasts.show("Another tab had changed this loop. Here it is, without your last edit.")
  }
}

// A different loop makes a different journey, so the engine goes back to the start.
fn abandon_trip() {
  @previous_trail = last_attempt()
  @shown = Playback {}
}

fn load_loop() {
  @history.clear()
  puzzle.load_loop()
}
