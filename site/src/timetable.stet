// What makes a list of steps a true account of playing a loop. Only claims use these.
import ./cards { Card }
import ./journey { Step }
import ./land { Land }
import ./railway { Railway }
import ./rulebook
import ./track { Laid }

// The railway after this many steps.
pub spec fn railway_at(start: Railway, steps: [Step], count: Int) -> Railway {
  steps.get(count - 1)?.after else start
}

// The lap and the card that come next, after this many steps.
pub spec fn turn_at(steps: [Step], count: Int, cards: [Card]) -> (Int, Int)? {
  step = steps.get(count - 1) else return (1, 0)
  position = try step.card
  if position == cards.size - 1 { (step.lap + 1, 0) } else { (step.lap, position + 1) }
}

pub spec fn begins_a_lap(railway: Railway, start: Railway, steps: [Step]) -> Bool {
  any i, step in steps { step.card == 0 and railway_at(start, steps, i) == railway }
}

spec fn is_refused(step: Step, before: Railway, land: Land) -> Bool {
  not step.is_skipped and not rulebook.allows(step.action, before, land)
}

pub spec fn reaches_station(railway: Railway, land: Land) -> Bool {
  any laid in railway.line { land.at(laid.entry.tile) == :station }
}

// Unless it began there, the line hadn't reached the station when any of these cards came up.
pub spec fn stops_at_station(start: Railway, steps: [Step], land: Land) -> Bool {
  reaches_station(start, land) or every i, step in steps {
    step.card is none or not reaches_station(railway_at(start, steps, i), land)
  }
}

// The step plays its card by the rulebook. One with no card is a drive along a finished line.
pub spec fn is_fair(step: Step, before: Railway, cards: [Card], land: Land) -> Bool {
  opaque
  is_called_for = if step.card is some(position) {
    cards.get(position) is some(card)
      and step.action == card.action
      and step.is_skipped == not rulebook.is_met(card.condition, before, land)
  } else {
    step.action == :drive and not step.is_skipped and reaches_station(before, land)
  }

  is_called_for
    and is_unharmed(before, step.after, land)
    and if step.is_skipped or is_refused(step, before, land) {
      step.after == before
    } else {
      rulebook.leads(step.action, before, step.after)
    }
}

// Each step follows from the one before, and the cards come from top to bottom, lap after lap.
pub spec fn is_true_account(start: Railway, steps: [Step], cards: [Card], land: Land) -> Bool {
  every i, step in steps {
    is_fair(step, railway_at(start, steps, i), cards, land)
      and if step.card is some(position) { turn_at(steps, i, cards) == (step.lap, position) }
  }
}

// None of the first so many steps was refused.
pub spec fn runs_freely(start: Railway, steps: [Step], count: Int, land: Land) -> Bool {
  every i in 0..count { not is_refused(steps[i], railway_at(start, steps, i), land) }
}

// The piece that the engine began on, and then each one that it moved to.
pub spec fn stood_on(start: Railway, steps: [Step]) -> [Laid] {
  step = steps.last() else return [start.under_wheels()]
  (left, reached) =
    (railway_at(start, steps, steps.size - 1).under_wheels(), step.after.under_wheels())
  stood_on(start, steps[..steps.size - 1]) + if reached == left { [] } else { [reached] }
}

// However long a journey goes on, it has the pieces that it began with, and they lie where they
// may.
pub proof fn a_journey_does_no_harm(
  start: Railway,
  steps: [Step],
  cards: [Card],
  land: Land,
  count: Int,
) {
  require is_true_account(start, steps, cards, land) and 0 <= count <= steps.size

  claim is_unharmed(start, railway_at(start, steps, count), land)

  if count > 0 { a_journey_does_no_harm(start, steps, cards, land, count - 1) }
}

spec fn is_unharmed(before: Railway, after: Railway, land: Land) -> Bool {
  rulebook.has_same_pieces(before, after)
    and if rulebook.is_well_laid(before, land) { rulebook.is_well_laid(after, land) }
}
