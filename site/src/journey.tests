import ./grid { Tile }
import ./helpers { loop_of }
import ./track { Joint, Shape }

const field = Land("""
  . . . . . . . . . . .
   . . . . . . . ~ . . .
  . . . . . . . . . . .
   . . T . . . . . . . .
  . . . . . . . . * . .
  """)

// A left curve, and then six straights that run east along the middle row.
fn start() -> Railway {
  Railway(
    Joint { tile: Tile.at(0, 2), heading: 1 },
    [Shape.left] + List.filled(6, Shape.straight),
    3,
  )
}

fn play(text: Str) -> Journey { travel(start(), loop_of(text), field) }

fn last_card(journey: Journey) -> (Int, Int?)? { journey.steps.last().map(it => (it.lap, it.card)) }

test "a journey ends with the card that stranded the engine" {
  journey = play("Lift, Swing left, Lay, Swing left, Drive")
  expect journey.ending == :stranded(:bad_ground(:water, Tile.at(7, 1)))
  expect last_card(journey) == (2, some(2))
  expect journey.route(journey.steps.size).map(it => it.tile()) == [Tile.at(3, 2), Tile.at(4, 2)]
}

test "the engine rolls home once the line reaches the station" {
  journey = play("Lift, Flip if dead end, Swing left, Lay, Swing left, Drive")
  expect journey.ending == :arrived
  flips = journey.steps.filter(step => step.action == :flip)

  // The first piece points at the pond, and the third at the map's edge.
  expect flips.map(step => step.is_skipped) == [false, true, false]
  expect journey.steps.count(step => step.card is none) == 4
  expect journey.route(journey.steps.size).map(it => it.piece.number) == [4, 5, 6, 7, 1, 2, 3]
}

test "each sign is seen only when it's there" {
  (sign, before_lifting, after_lifting) = each(
    ("straight", false, false),
    ("left curve", false, true),
    ("right curve", false, false),
    ("dead end", false, true),
    ("tree on left", false, false),
    ("tree on right", true, true),
    ("rail behind", true, true),
  )
  expect play("Drive if {sign}").steps[0].is_skipped != before_lifting
  expect play("Lift, Drive unless {sign}").steps[1].is_skipped == after_lifting
}

test "a loop that gets nowhere is stopped" {
  expect travel(start(), [], field).ending == :going_in_circles
  expect play("Swing left").ending == :going_in_circles
  expect last_card(play("Swing left")) == (2, some(0))
  expect travel(start(), loop_of("Drive"), field, laps: 2).ending == :out_of_coal
}

test "a loop is stopped at its first repeat, even if that isn't of the first lap" {
  journey = play("Lift unless left curve, Swing left")
  expect journey.ending == :going_in_circles and last_card(journey) == (3, some(1))
}

test "the coal lasts for 120 laps, and no more" {
  (laps_needed, ending) = each((120, Ending.arrived), (121, Ending.out_of_coal))

  // Seven tiles have track already, and each lap lays one more.
  plain = Land(". ".repeat(6 + laps_needed) + "*")
  railway = Railway(Joint { tile: Tile.at(0, 0), heading: 0 }, List.filled(7, Shape.straight), 3)
  journey = travel(railway, loop_of("Lift, Swing left, Lay, Swing left, Drive"), plain)
  expect journey.ending == ending and journey.steps.last()?.lap == 120
}

test "any loop ends in a way that its last step bears out" (extras: List<(u8, Card)>) {
  var cards = loop_of("Lift, Flip if dead end, Swing left, Lay, Swing left, Drive")
  for (at, card) in extras[..min(extras.size, 3)] { cards.insert(Int(at) % cards.size, card) }
  journey = travel(start(), cards, field)
  end = journey.railway_after(journey.steps.size)
  expect (journey.ending == :arrived) == (field.at(end.under_wheels().tile()) == :station)
  expect end.line.all(laid => field.at(laid.tile()).bears_track)
  if journey.ending is :stranded(_) { expect end == journey.railway_after(journey.steps.size - 1) }
}
