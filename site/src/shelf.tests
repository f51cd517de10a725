import ./atlas { levels }
import ./design { blank }
import ./helpers {
  bundled, lake_loop, loop_of, padded_lake_loop, plain_loop, spot_at, tree_dodging_loop, unbundled,
  with_trees,
}
import ./journey { travel }

const plain = loop_of(plain_loop)
const dodging = loop_of(tree_dodging_loop)

fn shelf_with(design: Design) -> Shelf {
  var shelf = Shelf {}
  shelf.add("mine", design)
  shelf
}

fn Shelf.mine(self) -> Kept { @landscapes.get("mine") else panic("it's gone") }

fn Shelf.change_to(edit self, design: Design) {
  seen = copy @mine().design
  expect @redesign("mine", design, seen)
}

test "par is the best loop's length, for as long as that loop crosses" {
  var shelf = shelf_with(blank)
  expect shelf.mine().par() is none and shelf.mine().stars() == 0
  for (cards, par) in [(dodging, 7), (plain, 5), (dodging, 5)] {
    shelf.note_crossing("mine", cards)
    expect shelf.mine().par() == par and shelf.mine().stars() == 3
  }

  shelf.change_to(with_trees())
  expect shelf.mine().par() is none and shelf.mine().stars() == 0
  shelf.change_to(blank)
  expect shelf.mine().best_loop() == plain
  shelf.change_to(with_trees())
  shelf.note_crossing("mine", dodging)
  shelf.change_to(blank)
  expect shelf.mine().best_loop() == dodging
}

test "a best loop doesn't count on an unsound landscape, though it would cross" {
  var shelf = shelf_with(blank), flooded = copy blank
  shelf.note_crossing("mine", plain)
  flooded.paint(spot_at(2, 8), :water)
  shelf.change_to(flooded)
  expect travel(flooded.start(), plain, flooded.land()).ending == :arrived
  expect not flooded.level("mine", none).is_crossed_by(plain) and shelf.mine().par() is none
}

test "a withdrawn condition leaves the loop for good, but isn't cut from the best loop" {
  lake = Design.of(levels[4])
  var shelf = shelf_with(lake), stricter = copy lake
  expect shelf.keep_loop("mine", lake, loop_of(padded_lake_loop), [])
  shelf.note_crossing("mine", loop_of(padded_lake_loop))
  stricter.offer_sign(:straight, false)
  shelf.change_to(stricter)
  expect shelf.mine().loop_cards() == loop_of(lake_loop) and shelf.mine().par() is none
  shelf.change_to(lake)
  expect shelf.mine().loop_cards() == loop_of(lake_loop) and shelf.mine().par() == 7
}

test "a tab that's out of date changes nothing" {
  var shelf = shelf_with(with_trees())
  if each(false, true) { shelf.remove("mine") }
  before = copy shelf
  expect not shelf.redesign("mine", Design { ..blank, title: "Mine" }, blank)
  expect not shelf.keep_loop("mine", blank, plain, [])
  expect not shelf.keep_loop("mine", with_trees(), plain, dodging)
  shelf.note_crossing("mine", plain)
  expect shelf == before
}

test "thirty are kept, in the order that they came" {
  var shelf = Shelf {}
  for number in 1..=30 { shelf.add("{number}", blank) }
  expect shelf.add("31", blank) fails Refusal.full
  shelf.remove("2")
  shelf.add("31", blank)
  reopened = unbundled(bundled(shelf))
  expect reopened == shelf and reopened.landscapes.keys()[..3] == ["1", "3", "4"]
}

test "a received landscape keeps its par and its design, and is passed on as it came" {
  sent = Parcel { design: blank, cards: dodging }
  var shelf = Shelf {}
  expect shelf.receive("mine", sent) == "mine"
  expect shelf.mine().stars() == 0 and shelf.mine().best_loop() is none
  for (cards, stars) in [
    (dodging + dodging, 1),
    (dodging + loop_of("Flip if straight"), 2),
    (plain, 3),
    (dodging, 3),
  ] {
    shelf.note_crossing("mine", cards)
    expect shelf.mine().stars() == stars and shelf.mine().par() == 7
  }

  expect not shelf.redesign("mine", with_trees(), blank) and shelf.mine().parcel() == sent
}

test "a landscape is the same one only if it was received with the same design and par" {
  var shelf = shelf_with(blank)
  shelf.note_crossing("mine", plain)
  other_way = loop_of(plain_loop.replace("left", "right"))
  expect shelf.receive("a", Parcel { design: blank, cards: plain }) == "a"
  expect shelf.receive("b", Parcel { design: blank, cards: other_way }) == "a"
  expect shelf.receive("c", Parcel { design: blank, cards: dodging }) == "c"
  expect shelf.receive("d", Parcel { design: Design { ..blank, station_name: "X" }, cards: plain })
    == "d"
}

test "a loop that crosses is no proof of par if it's too long, or has a card that isn't offered" {
  var shelf = Shelf {}
  parcel = each(
    Parcel { design: blank, cards: plain + plain + plain },
    Parcel { design: Design { ..blank, signs: [] }, cards: dodging },
    Parcel { design: Design { ..blank, actions: [:lift] }, cards: plain },
    Parcel { design: blank, cards: [] },
  )
  expect shelf.receive("a", parcel) fails Refusal.uncrossed
  expect not parcel.design.level("a", none).is_crossed_by(parcel.cards)
}
