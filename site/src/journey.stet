// Plays a loop of cards to its end. The page works out the whole journey first and then shows it,
// which lets the player pause and wind it back.
import ./cards { Action, Card }
import ./land { Land }
import ./railway { Railway, Snag }
import ./track { Laid }

// The engine carries coal for this many laps, which is several times what any crossing needs.
pub const max_laps = 120

pub data Step {
  lap: Int,
  // The card's position in the loop. It's none once the engine is rolling home by itself.
  card: Int?,
  action: Action,
  // A card is skipped when its condition doesn't hold.
  is_skipped: Bool = false,
  after: Railway,
}

// When the engine is stranded, the last step is the card that it couldn't play.
pub type Ending = arrived | stranded(Snag) | going_in_circles | out_of_coal

pub data Journey { start: Railway, steps: List<Step>, ending: Ending }

pub fn travel(start: Railway, cards: [Card], land: Land, laps: Int = max_laps) -> Journey {
  var railway = copy start, steps = List<Step>(), lap_starts = List<Railway>()
  for lap in 1..=laps {
    // The same cards would do the same things to the same railway forever.
    if lap_starts.has(railway) { return Journey { start, steps, ending: :going_in_circles } }
    lap_starts.push(railway)

    for position, card in cards {
      is_skipped = not card.condition.holds(railway, land)
      snag = if is_skipped { none } else { attempt(card.action, edit railway, land) }
      steps.push(Step { lap, card: position, action: card.action, is_skipped, after: railway })
      if snag is some(why) { return Journey { start, steps, ending: :stranded(why) } }
      if station_on_line(railway, land) is some(station) {
        steps.append(roll_home(railway, station, lap))
        return Journey { start, steps, ending: :arrived }
      }
    }
  }

  Journey { start, steps, ending: :out_of_coal }
}

fn attempt(action: Action, edit railway: Railway, land: Land) -> Snag? {
  action.perform(edit railway, land) catch snag { return snag }
  none
}

fn station_on_line(railway: Railway, land: Land) -> Int? {
  railway.line.find_where(laid => land.at(laid.tile()) == :station)
}

// Once the line reaches the station, the crane's work is done and the engine drives in.
fn roll_home(take railway: Railway, station: Int, lap: Int) -> List<Step> {
  var steps = List<Step>()
  while railway.engine_at < station {
    railway.drive() catch _ { panic("the line runs as far as the station") }
    steps.push(Step { lap, card: none, action: :drive, after: railway })
  }

  steps
}

pub fn Journey.railway_after(self, step_count: Int) -> Railway {
  if step_count == 0 { @start } else { @steps[step_count - 1].after }
}

// Each piece that the engine has stood on, in order, as it lay at the time.
pub fn Journey.route(self, step_count: Int) -> List<Laid> {
  var route: List<Laid> = [@start.under_wheels()]
  for step in @steps[..step_count] {
    laid = step.after.under_wheels()
    if route.last() != laid { route.push(laid) }
  }

  route
}
