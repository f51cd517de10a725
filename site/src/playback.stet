// How much of a journey has been shown, and whether it's playing.
import ./cards { Action }
import ./journey { Step }

pub type Mode = paused | stepping | running

pub table Speed | factor: F64 | label: Str {
  steady        | 1.0         | "1×"
  brisk         | 3.0         | "3×"
  express       | 10.0        | "10×"
}

pub data Playback {
  mode: Mode = :paused,
  steps_done: Int = 0,
  fraction: F64 = 0.0,
  // The most steps that have been done. Winding back leaves it as it is.
  furthest: Int = 0,
}

table seconds_for(action: Action, is_skipped: Bool) -> F64 {
  _                                | true  => 0.1
  :lift or :lay or :unlay or :swap | false => 0.55
  _                                | false => 0.35
}

// A step that has begun counts as shown, even if it isn't done.
pub fn Playback.steps_begun(self) -> Int {
  if @fraction > 0.0 { @steps_done + 1 } else { @steps_done }
}

pub fn Playback.wind_to(edit self, steps_done: Int) {
  self = Playback { steps_done, furthest: max(@furthest, steps_done) }
}

pub fn Playback.advance(edit self, seconds: F64, steps: [Step]) {
  var left = seconds
  while @mode != :paused {
    step = steps[@steps_done]
    length = seconds_for(step.action, step.is_skipped)
    @fraction += left / length
    if @fraction < 1.0 { return }

    left = (@fraction - 1.0) * length
    @fraction = 0.0
    @steps_done += 1
    @furthest = max(@furthest, @steps_done)
    if @mode == :stepping or @steps_done == steps.size { @mode = :paused }
  }
}
