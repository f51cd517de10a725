import ./atlas { levels }
import ./helpers { loop_of, plain_loop, spot_at, tree_dodging_loop, with_loose, with_trees }
import ./journey { travel }
import ./motion
import ./shoreline
import ./signboard { Signboard }
import ./survey { first_fault }
import ./trail { Trail, explain }

fn fault(design: Design) -> Text? { first_fault(design.start(), design.land())?.text() }

// How the plain loop ends, and on which lap and card.
fn outcome(design: Design) -> (Text, Int, Int) {
  trip = travel(design.start(), loop_of(plain_loop), design.land())
  last = trip.steps.last_where(step => step.card is not none) else panic("no card was played")
  (explain(trip.ending), last.lap, (last.card else -1) + 1)
}

const arrival = ("The engine is in the station.", 12, 3)

test "a blank landscape is all grass, and the plain loop crosses it in twelve laps" {
  expect blank.land().tiles_of(:grass).size == 21 * 15 - 1
  expect blank.land().tiles_of(:station) == [spot_at(20, 8).tile()]
  expect blank.start().line.map(laid => laid.tile())
    == List.filled_by(7, i => spot_at(2 + i, 8).tile())
  expect blank.start().under_wheels().piece.number == 4
  expect fault(blank) is none and outcome(blank) == arrival
  expect outcome(with_trees()) == ("A tree blocks the crane on that side.", 5, 2)
}

test "a copy of one of the twelve is sound, and has its ground, track and offers" {
  level = levels[each(0..levels.size)]
  design = Design.of(level)
  expect design.land() == level.land and design.start() == level.start and fault(design) is none
  expect helpers.every_card().filter(card => design.offers(card)).sorted_by(card => card.label())
    == level.offered_cards().sorted_by(card => card.label())
}

test "the first piece at fault is named, with the reason" {
  (paint, reason) = each(
    (Paint.water, some("Piece 3 is on water.")),
    (Paint.tree, some("Piece 3 is on a tree.")),
    (Paint.house, some("Piece 3 is on a house.")),
    (Paint.bridge, some("Piece 6 is on water.")),
  )
  var design = copy blank
  design.paint(spot_at(7, 8), :water)
  design.paint(spot_at(4, 8), paint)
  expect fault(design) == reason
  expect fault(Design { ..blank, rear: Placing { ..blank.rear, heading: 3 } })
    == "Piece 3 is off the map."
  expect fault(Design { ..blank, station: spot_at(8, 8) }) == "Piece 7 is on the station."
  expect fault(Design { ..blank, shapes: List.filled(7, Shape.left) })
    == "Piece 7 is on piece 1’s tile."
}

test "piece 7 needs a tile when it's loose, and none when it's aboard" {
  expect fault(with_loose(blank, spot_at(5, 8), 1)) == "Piece 7 is on piece 4’s tile."
  expect fault(with_loose(blank, spot_at(20, 8), 0)) == "Piece 7 is on the station."
  expect fault(Design { ..blank, station: spot_at(8, 8), seventh: :aboard }) is none
}

test "a loose piece joins the line only by one of its ends" {
  expect outcome(with_loose(blank, spot_at(12, 8), 1))
    == ("The next piece points another way, so the ends don’t meet.", 5, 3)
  expect outcome(with_loose(blank, spot_at(12, 8), 3)) == arrival
    and outcome(with_loose(blank, spot_at(8, 8), 3)) == arrival
  expect with_loose(blank, spot_at(8, 8), 3).start() == blank.start()
}

test "the station can't be painted over, and leaves grass behind" {
  var design = copy blank
  design.paint(spot_at(20, 8), :water)
  design.paint(spot_at(1, 15), :house)
  design.move_station(spot_at(1, 15))
  expect design.land().tiles_of(:station) == [spot_at(1, 15).tile()]
  design.move_station(spot_at(20, 8))
  expect design == blank
}

test "the last card stays on offer, and the order of choosing doesn't matter" {
  var design = copy blank
  for action in Action.all { design.offer_action(action, false) }
  for sign in Sign.all { design.offer_sign(sign, false) }
  expect design.actions == [:drive] and design.signs.is_empty()
  for action in Action.all.reversed() { design.offer_action(action, true) }
  for sign in Sign.all.reversed() { design.offer_sign(sign, true) }
  expect design == blank
}

test "a name has 1 to 30 characters, however many bytes they take" {
  letter = each("W", "山", "🚂")
  expect [0, 1, 30, 31].map(count => Name.of(letter.repeat(count)) is not none)
    == [false, true, true, false]
}

// The twelve were all that the drawing had seen, and none has track at an edge or beside the
// station.
test "any track on any ground can be run and drawn, or else has a piece at fault" (
  rear: Placing,
  seventh: Seventh<Placing>,
  engine_at: EnginePlace,
  station: Spot,
  bends: [Shape],
  strokes: [(Spot, Paint)],
  extra: [Card],
) {
  shapes = List.filled_by(7, i => bends.get(i) else :straight)
  var design = Design { ..blank, rear, seventh, engine_at, station, shapes }
  for (spot, paint) in strokes { design.paint(spot, paint) }
  level = design.level("mine", none)
  cards = extra[..min(extra.size, 2)] + loop_of(tree_dodging_loop)
  trip = level.journey(cards)
  expect trip.steps.is_empty() == (fault(design) is not none)
  expect (trip.ending is :unsound(_)) == (fault(design) is not none)
  expect level.land.tiles_of(:station) == [station.tile()] and level.land.tiles.size == 21 * 15
  _ = (shoreline.outline(level.land), Signboard(level), Trail(trip, cards, trip.steps.size))
  for done in 0..=trip.steps.size { expect motion.scene_at(trip, done, 0.6).sprites.size == 7 }
}
