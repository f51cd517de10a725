// Plays a loop of cards to its end. The page works out the whole journey first and then shows it,
// which lets the player pause and wind it back.
import ./cards { Action, Card }
import ./land { Land }
import ./railway { Railway, Snag }
import ./rulebook
import ./survey { Fault, first_fault }
import ./timetable {
  begins_a_lap, stops_at_station, is_true_account, railway_at, reaches_station, runs_freely,
  turn_at,
}
import ./track { Laid }

// The engine carries coal for this many laps, which is several times what any crossing needs.
pub const max_laps = 120

pub data Step {
  lap: Int,
  // The card's position in the loop. It's none once the engine is rolling home by itself.
  card: Int?,
  action: Action,
  // A card is skipped when its condition doesn't hold.
  is_skipped: Bool = false,
  after: Railway,
}

// When the engine is stranded, the last step is the card that it couldn't play. On an unsound
// landscape there are no steps.
pub type Ending = arrived | stranded(Snag) | going_in_circles | out_of_coal | unsound(Fault)

pub data Journey { start: Railway, steps: List<Step>, ending: Ending }

// The engine only sets out on a sound landscape.
pub fn set_out(start: Railway, cards: [Card], land: Land) -> Journey {
  fault = first_fault(start, land) else return travel(start, cards, land)
  Journey { start, steps: [], ending: :unsound(fault) }
}

// Plays the cards by the rules, without asking whether the landscape is sound.
pub fn travel(start: Railway, cards: [Card], land: Land, laps: Int = max_laps) -> Journey {
  spec count = result.steps.size
  spec end = railway_at(start, result.steps, count)
  claim result.start == start and is_true_account(start, result.steps, cards, land)
  claim every step in result.steps { step.lap <= laps }
  claim result.ending is not :unsound(_)

  // The engine is stranded exactly when a card is refused, and that card is the last step.
  claim runs_freely(start, result.steps, count - 1, land)
  claim (result.ending is :stranded(_)) == not runs_freely(start, result.steps, count, land)
  claim if result.ending is :stranded(snag) {
    result.steps.last() is some(last)
      and last.card is not none
      and rulebook.is_reason(snag, last.action, end, land)
  }

  // It arrives exactly when the line reaches the station, and is then standing in it.
  claim if not reaches_station(start, land) {
    (result.ending == :arrived) == reaches_station(end, land)
      and (result.ending == :arrived) == (land.at(end.under_wheels().tile()) == :station)
  }

  // No card is played once the line has reached the station.
  claim stops_at_station(start, result.steps, land)

  // A loop is never cut short: it has finished its last lap, or is about to repeat one.
  claim if result.ending == :out_of_coal and not cards.is_empty() {
    turn_at(result.steps, count, cards) == (max(laps, 0) + 1, 0)
  }

  claim if result.ending == :going_in_circles and not cards.is_empty() {
    turn_at(result.steps, count, cards) is some((_, 0)) and begins_a_lap(end, start, result.steps)
  }

  var railway = copy start, steps = List<Step>(), lap_starts = List<Railway>()
  for lap in 1..=laps {
    invariant is_under_way(start, steps, railway, cards, land, laps)

    // Each lap begins at the top of the loop.
    invariant cards.is_empty() or turn_at(steps, steps.size, cards) == (lap, 0)
    invariant cards.is_empty() or every seen in lap_starts { begins_a_lap(seen, start, steps) }

    // The same cards would do the same things to the same railway forever.
    if lap_starts.has(railway) { return Journey { start, steps, ending: :going_in_circles } }
    lap_starts.push(railway)

    for position, card in cards {
      spec turn = if position == cards.size { (lap + 1, 0) } else { (lap, position) }

      invariant is_under_way(start, steps, railway, cards, land, laps)
      invariant cards.is_empty() or turn_at(steps, steps.size, cards) == turn
      invariant every seen in lap_starts {
        (position == 0 and (cards.is_empty() or seen == railway))
          or begins_a_lap(seen, start, steps)
      }

      is_skipped = not card.condition.holds(railway, land)
      snag = if is_skipped { none } else { attempt(card.action, edit railway, land) }
      steps.push(Step { lap, card: position, action: card.action, is_skipped, after: railway })
      if snag is some(why) { return Journey { start, steps, ending: :stranded(why) } }
      if station_on_line(railway, land) is some(station) {
        steps.append(roll_home(railway, station, lap))
        return Journey { start, steps, ending: :arrived }
      }
    }
  }

  Journey { start, steps, ending: :out_of_coal }
}

// These steps have led to this railway, and nothing has ended the journey yet.
spec fn is_under_way(
  start: Railway,
  steps: [Step],
  railway: Railway,
  cards: [Card],
  land: Land,
  laps: Int,
) -> Bool {
  railway == railway_at(start, steps, steps.size)
    and is_true_account(start, steps, cards, land)
    and runs_freely(start, steps, steps.size, land)
    and stops_at_station(start, steps, land)
    and (reaches_station(start, land) or not reaches_station(railway, land))
    and every step in steps { step.lap <= laps }
}

fn attempt(action: Action, edit railway: Railway, land: Land) -> Snag? {
  action.perform(edit railway, land) catch snag { return snag }
  none
}

fn station_on_line(railway: Railway, land: Land) -> Int? {
  railway.line.find_where(laid => land.at(laid.tile()) == :station)
}

// Once the line reaches the station, the crane's work is done and the engine drives in.
fn roll_home(take railway: Railway, station: Int, lap: Int) -> List<Step> {
  spec from = old railway
  claim result.size == max(station - from.engine_at, 0) and only_drives(from, result, lap)

  var steps = List<Step>()
  while railway.engine_at < station {
    invariant railway == railway_at(from, steps, steps.size) and only_drives(from, steps, lap)

    railway.drive() catch _ { panic("the line runs as far as the station") }
    steps.push(Step { lap, card: none, action: :drive, after: railway })
  }

  steps
}

spec fn only_drives(from: Railway, steps: [Step], lap: Int) -> Bool {
  every i, step in steps {
    step == Step { lap, card: none, action: :drive, after: step.after }
      and rulebook.leads(:drive, railway_at(from, steps, i), step.after)
      and step.after.line == from.line
      and step.after.engine_at == from.engine_at + i + 1
  }
}

pub fn Journey.railway_after(self, step_count: Int) -> Railway {
  claim result == railway_at(@start, @steps, step_count)

  if step_count == 0 { @start } else { @steps[step_count - 1].after }
}

// The ending, once this many steps have led up to it. An empty loop never starts, so it has none.
pub fn Journey.ending_after(self, step_count: Int) -> Ending? {
  if @ending is :unsound(_) or (step_count > 0 and step_count == @steps.size) {
    @ending
  } else {
    none
  }
}

// Each piece that the engine has stood on, in order, as it lay at the time.
pub fn Journey.route(self, step_count: Int) -> List<Laid> {
  claim result == timetable.stood_on(@start, @steps[..step_count])

  var route: List<Laid> = [@start.under_wheels()]
  for done, step in @steps[..step_count] {
    // The route is right for the steps so far, and so it ends under the wheels.
    invariant route == timetable.stood_on(@start, @steps[..done])
    invariant route.last() == railway_at(@start, @steps, done).under_wheels()

    laid = step.after.under_wheels()
    if route.last() != laid { route.push(laid) }
  }

  route
}
