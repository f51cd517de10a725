// What a journey leaves on the map, and the words that explain how it ended.
import ./cards { Card }
import ./grid { Tile }
import ./journey { Ending, Journey, max_laps }
import ./railway { Snag }
import ./timetable
import ./track { Laid }

// The card that the engine stopped on.
pub data Stop { lap: Int, position: Int, card: Card, obstacle: Tile? }

pub data Trail {
  route: List<Laid>,
  // The track that ran on from the end of the route, starting under the wheels.
  onward: List<Laid>,
  stop: Stop?,
}

pub fn Trail.new(journey: Journey, cards: [Card], steps_done: Int) -> Trail {
  // A card is named only once the engine is stranded. It's the last one played, condition and all.
  claim if journey.steps.last() is some(step)
      and step.card is some(position)
      and journey.ending is :stranded(_)
      and steps_done == journey.steps.size {
    result.stop is some(named)
      and named == Stop { ..named, lap: step.lap, position, card: cards[position] }
  } else {
    result.stop is none
  }

  // The dots are the route as far as it has been shown.
  claim result.route == timetable.stood_on(journey.start, journey.steps[..steps_done])

  stop = if steps_done == journey.steps.size { stop_of(journey, cards) } else { none }
  last = journey.railway_after(steps_done)
  Trail { route: journey.route(steps_done), onward: last.line[last.engine_at..], stop }
}

fn stop_of(journey: Journey, cards: [Card]) -> Stop? {
  :stranded(snag) = journey.ending else return none
  step = try journey.steps.last()
  position = try step.card
  Stop { lap: step.lap, position, card: cards[position], obstacle: obstacle(snag) }
}

fn obstacle(snag: Snag) -> Tile? {
  match snag {
    :tree_in_the_way(tile) | :bad_ground(_, tile) | :track_in_the_way(tile) => tile
    :end_of_line(tile) | :ends_differ(tile) => tile
    else => none
  }
}

pub fn explain(ending: Ending) -> Text {
  match ending {
    :arrived => "The engine is in the station."
    :stranded(snag) => explain_snag(snag)
    :going_in_circles =>
      "Everything is back as it was on an earlier lap, so this would go on forever."
    :out_of_coal => "The engine carries coal for {max_laps} laps, and has burned it all."
    :unsound(fault) => "{fault.text()} Each piece needs grass or a bridge to itself."
  }
}

fn explain_snag(snag: Snag) -> Text {
  match snag {
    :hook_full => "There’s already a piece on the hook."
    :hook_empty => "There’s nothing on the hook."
    :nothing_to_swap => "There’s nothing on the hook, and nothing aboard."
    :facing_ahead => "The crane is pointing ahead. It has to swing back before it can lift."
    :facing_behind => "The crane is pointing behind. It has to swing ahead before it can lay."
    :facing_behind_to_unlay =>
      "The crane is pointing behind. It has to swing ahead before it can unlay."
    :under_wheels => "The last piece is under the wheels. Drive off it first."
    :head_under_wheels => "The piece at the head of the line is under the wheels."
    :tree_in_the_way(_) => "A tree blocks the crane on that side."
    :bad_ground(:water, _) => "The line has run into water."
    :bad_ground(:tree, _) => "The line has run into a tree."
    :bad_ground(:house, _) => "The line has run into somebody’s house."
    :bad_ground(_, _) => "The line has run to the edge of the map."
    :track_in_the_way(_) => "The line has run into its own track."
    :end_of_line(_) => "There’s no track ahead to drive onto."
    :ends_differ(_) => "The next piece points another way, so the ends don’t meet."
  }
}
