// The journey that the puzzle's loop makes: how much of it has been shown, and the trail it leaves.
import ./motion
import ./playback { Playback, Speed }
import ./puzzle
import ./trail { Trail }

pub live journey = puzzle.level.journey(puzzle.loop_cards)

var shown = Playback {}
pub var speed = Speed.steady

pub live mode = @shown.mode
pub live steps_done = @shown.steps_done
pub live steps_begun = @shown.steps_begun()
pub live is_waiting = @mode == :paused and @steps_begun == 0
pub live current_step = @journey.steps.get(@steps_begun - 1)
pub live is_over = @steps_done > 0 and @steps_done == @journey.steps.size
pub live ending = @journey.ending_after(@steps_done)
pub live has_arrived = @ending == :arrived
pub live railway = @journey.railway_after(@steps_done)
pub live scene = motion.scene_at(@journey, @shown.steps_done, @shown.fraction)
pub live trail = Trail(@journey, puzzle.loop_cards, @steps_done)

// The trail of the loop that was tried before this one stays on the map, to be compared with.
var previous_trail: Trail? = none

// While the engine waits at the start, the map has the last attempt, which may be of this loop.
pub live old_trail = if @is_waiting { last_attempt() } else { @previous_trail }

fn last_attempt() -> Trail? {
  if @shown.furthest > 0 {
    Trail(@journey, puzzle.loop_cards, @shown.furthest)
  } else {
    @previous_trail
  }
}

task animate {
  run while @mode != :paused

  var last_frame = await Window.next_frame()
  loop {
    now = await Window.next_frame()

    // A hidden tab gets no frames, so a long gap counts as a short one.
    seconds = min(now - last_frame, 100.0) / 1000.0
    last_frame = now
    @shown.advance(seconds * @speed.factor, @journey.steps)
  }
}

task note_arrival {
  run while @has_arrived

  puzzle.note_crossing()
}

pub fn run_or_pause() {
  if @journey.steps.is_empty() { return }
  if @is_over { wind_to(0) }
  @shown.mode = if @mode == :running { :paused } else { :running }
}

// A press that comes while a step is still playing finishes it at once, so that each press counts.
pub fn step() {
  if @mode == :stepping { wind_to(@steps_done + 1) }
  if @steps_done < @journey.steps.size { @shown.mode = :stepping }
}

pub fn step_back() { wind_to(@steps_begun - 1) }

pub fn wind_to(step_count: Int) { @shown.wind_to(step_count.clamp(0, @journey.steps.size)) }

pub fn set_speed(chosen: Speed) { @speed = chosen }

// A different loop makes a different journey, so the engine goes back to the start. Its trail
// stays.
pub fn abandon() {
  @previous_trail = last_attempt()
  @shown = Playback {}
}

// A different landscape has no use for the trail either.
pub fn forget() {
  @shown = Playback {}
  @previous_trail = none
}
