// The state of the puzzle that's on the screen.
import ./atlas { levels }
import ./journey { travel }
import ./motion
import ./playback { Mode, Playback, Speed }

pub live level = levels[0]
pub live cards = @level.first_cards()
pub live trip = travel(@level.start, @cards, @level.land)

var shown = Playback {}
pub var speed = Speed.steady

pub live mode = @shown.mode
pub live steps_done = @shown.steps_done
pub live steps_begun = @shown.steps_begun()
pub live current_step = @trip.steps.get(@steps_begun - 1)
pub live is_over = @steps_done > 0 and @steps_done == @trip.steps.size
pub live railway = @trip.railway_after(@steps_done)
pub live scene = motion.scene_at(@trip, @shown.steps_done, @shown.fraction)

task animate {
  run while @mode != :paused

  var last_frame = await Window.next_frame()
  loop {
    now = await Window.next_frame()

    // A hidden tab gets no frames, so a long gap counts as a short one.
    seconds = min(now - last_frame, 100.0) / 1000.0
    last_frame = now
    @shown.advance(seconds * @speed.factor, @trip.steps)
  }
}

pub fn run_or_pause() {
  if @trip.steps.is_empty() { return }
  if @is_over { wind_to(0) }
  @shown.mode = if @mode == :running { :paused } else { :running }
}

// A press that comes while a step is still playing finishes it at once, so that each press counts.
pub fn step() {
  if @mode == :stepping { wind_to(@steps_done + 1) }
  if @steps_done < @trip.steps.size { @shown.mode = :stepping }
}

pub fn step_back() { wind_to(@steps_begun - 1) }

pub fn wind_to(step_count: Int) {
  @shown = Playback { steps_done: step_count.clamp(0, @trip.steps.size) }
}

pub fn set_speed(chosen: Speed) { @speed = chosen }
