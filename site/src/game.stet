// The state of the puzzle that's on the screen.
import storage
import extra/sortable
import extra/undo { History }
import widgets/toasts
import ./atlas { levels }
import ./cards { Action, Card, Condition }
import ./journey { travel }
import ./logbook { Logbook }
import ./motion
import ./playback { Mode, Playback, Speed }
import ./program { Program }
import ./trail { Trail }

live saved = storage.slot("logbook", Logbook {})
pub live book = @saved.value

// Any save makes the logbook readable again, but the player is told until they dismiss it or edit.
pub var has_started_afresh = @saved.is_unreadable

// These are copied out of the logbook, so that another tab can't change the puzzle or the loop in
// the middle of a run.
pub var level_index: Int = levels.find_where(it => it.id == @book.open) else 0
pub var written = Program(@book.loop_for(levels[@level_index]))

pub live level = levels[@level_index]
pub var history = History<Program>.new()
pub live loop_cards = @written.cards()
pub live trip = travel(@level.start, @loop_cards, @level.land)
pub live best_loop = @book.best_loop(@level)

var shown = Playback {}
pub var speed = Speed.steady

pub live mode = @shown.mode
pub live steps_done = @shown.steps_done
pub live steps_begun = @shown.steps_begun()
pub live is_waiting = @mode == :paused and @steps_begun == 0
pub live current_step = @trip.steps.get(@steps_begun - 1)
pub live is_over = @steps_done > 0 and @steps_done == @trip.steps.size
pub live has_arrived = @is_over and @trip.ending == :arrived
pub live railway = @trip.railway_after(@steps_done)
pub live scene = motion.scene_at(@trip, @shown.steps_done, @shown.fraction)
pub live record = Trail(@trip, @loop_cards, @steps_done)

// The trail of the loop that was tried before this one stays on the map, to be compared with.
var previous_record: Trail? = none

// While the engine waits at the start, the map has the last attempt, which may be of this loop.
pub live old_record = if @is_waiting { last_attempt() } else { @previous_record }

fn last_attempt() -> Trail? {
  if @shown.furthest > 0 { Trail(@trip, @loop_cards, @shown.furthest) } else { @previous_record }
}

task animate {
  run while @mode != :paused

  var last_frame = await Window.next_frame()
  loop {
    now = await Window.next_frame()

    // A hidden tab gets no frames, so a long gap counts as a short one.
    seconds = min(now - last_frame, 100.0) / 1000.0
    last_frame = now
    @shown.advance(seconds * @speed.factor, @trip.steps)
  }
}

task note_arrival {
  run while @has_arrived

  (puzzle, crossing) = (@level, @loop_cards)
  @saved.change(it => it.note_crossing(puzzle, crossing))
}

// Another tab's changes to the loop come in whenever the engine is waiting at the start.
task follow_other_tabs {
  run while @is_waiting and @book.has_other_loop(@level, @loop_cards)

  abandon_trip()
  load_loop()
}

pub fn open_level(index: Int) {
  if index == @level_index { return }
  @shown = Playback {}
  @previous_record = none
  @level_index = index
  load_loop()
  save_place()
}

// The save sets the unreadable text aside, so that the notice doesn't come back on a reload.
pub fn accept_fresh_start() {
  save_place()
  @has_started_afresh = false
}

fn save_place() {
  level_id = @level.id
  @saved.change(it => it.open = copy level_id)
}

pub fn run_or_pause() {
  if @trip.steps.is_empty() { return }
  if @is_over { wind_to(0) }
  @shown.mode = if @mode == :running { :paused } else { :running }
}

// A press that comes while a step is still playing finishes it at once, so that each press counts.
pub fn step() {
  if @mode == :stepping { wind_to(@steps_done + 1) }
  if @steps_done < @trip.steps.size { @shown.mode = :stepping }
}

pub fn step_back() { wind_to(@steps_begun - 1) }

pub fn wind_to(step_count: Int) { @shown.wind_to(step_count.clamp(0, @trip.steps.size)) }

pub fn set_speed(chosen: Speed) { @speed = chosen }

pub fn add_card(action: Action) { rewrite(it => it.add(Card { action })) }

pub fn remove_card(id: Int) { rewrite(it => it.remove(id)) }

pub fn move_card(move: sortable.Move<Int>) { rewrite(it => it.reorder(move)) }

pub fn set_condition(id: Int, condition: Condition) {
  rewrite(it => it.set_condition(id, condition))
}

pub fn clear_cards() { rewrite(it => it.clear()) }

pub fn bring_back(cards: [Card]) { rewrite(it => it = Program(cards)) }

fn rewrite(change: fn(edit Program)) {
  var changed = copy @written
  change(edit changed)
  if changed == @written { return }
  @history.record(@written)
  switch_to(changed)
}

pub fn undo_edit() {
  var earlier = copy @written
  if @history.undo(edit earlier) { switch_to(earlier) }
}

pub fn redo_edit() {
  var later = copy @written
  if @history.redo(edit later) { switch_to(later) }
}

// An edit to a loop that's out of date isn't made, since it would erase another tab's work.
fn switch_to(take changed: Program) {
  abandon_trip()
  @has_started_afresh = false
  (puzzle, seen, kept) = (@level, @loop_cards, changed.cards())
  if @saved.change(it => it.keep_loop(puzzle, kept, seen)) {
    @written = changed
  } else {
    load_loop()
    toasts.show("Another tab had changed this loop. Here it is, without your last edit.")
  }
}

// A different loop makes a different journey, so the engine goes back to the start.
fn abandon_trip() {
  @previous_record = last_attempt()
  @shown = Playback {}
}

fn load_loop() {
  @history.clear()
  @written = Program(@book.loop_for(@level))
}
