// Clanks, chuffs and a whistle, which are made from plain tones. They're off until they're asked
// for.
import browser
import ./cards { Action }
import ./ride

// A tone that slides from one pitch to another as it dies away.
data Note { from: F64, to: F64, seconds: F64, delay: F64 = 0.0 }

table note_for(action: Action) -> Note {
  :lift                       => Note { from: 330.0, to: 520.0, seconds: 0.14 }
  :swing_left or :swing_right => Note { from: 200.0, to: 170.0, seconds: 0.08 }
  :flip                       => Note { from: 600.0, to: 1100.0, seconds: 0.1 }
  :swap                       => Note { from: 520.0, to: 390.0, seconds: 0.14 }
  :lay                        => Note { from: 900.0, to: 860.0, seconds: 0.22 }
  :unlay                      => Note { from: 440.0, to: 690.0, seconds: 0.14 }
  :drive                      => Note { from: 150.0, to: 60.0, seconds: 0.2 }
}

const groan = [
  Note { from: 220.0, to: 90.0, seconds: 0.7 },
  Note { from: 233.0, to: 96.0, seconds: 0.7 },
]

// Two blasts of a chord, a short one and then a long one.
const whistle: List<Note> = [587.0, 740.0, 880.0].flat_map(pitch => [
  Note { from: pitch, to: pitch, seconds: 0.3 },
  Note { from: pitch, to: pitch * 0.98, seconds: 1.4, delay: 0.28 },
])

pub var is_on = false

// A browser allows sound only after a click, so this is made when the sound is first turned on.
var audio: AudioContext? = none

pub fn toggle() {
  @is_on = not @is_on
  if @audio is none and window.supports("AudioContext") { @audio = AudioContext() }
}

task accompany {
  run while @is_on
  restart on ride.steps_done

  if ride.has_arrived {
    play(whistle)
  } else if ride.is_over {
    play(groan)
  } else if ride.journey.steps.get(ride.steps_done - 1) is some(step) and not step.is_skipped {
    play([note_for(step.action)])
  }
}

fn play(notes: [Note]) {
  context = @audio else return
  for note in notes {
    start = context.current_time + note.delay
    end = start + note.seconds
    tone = OscillatorNode(context, type: :triangle)
    tone.frequency.set_value_at_time(note.from, start)
    tone.frequency.exponential_ramp_to_value_at_time(note.to, end)
    volume = GainNode(context)
    volume.gain.set_value_at_time(0.12, start)
    volume.gain.exponential_ramp_to_value_at_time(0.001, end)
    tone.connect(volume)
    volume.connect(context.destination)
    tone.start(start)
    tone.stop(end)
  }
}
