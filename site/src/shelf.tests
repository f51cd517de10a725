import ./atlas { levels }
import ./design { blank }
import ./helpers { loop_a, loop_b, loop_of, loop_p, loop_q, spot_at, with_trees }

const p = loop_of(loop_p)
const q = loop_of(loop_q)

fn shelf_with(design: Design) -> Shelf {
  var shelf = Shelf {}
  shelf.add("mine", design)
  shelf
}

fn Shelf.mine(self) -> Kept { @landscapes.get("mine") else panic("it's gone") }

fn Shelf.change_to(edit self, design: Design) {
  seen = copy @mine().design
  expect @redesign("mine", design, seen)
}

test "par is the best loop's length, for as long as that loop crosses" {
  var shelf = shelf_with(blank)
  expect shelf.mine().par() is none and shelf.mine().stars() == 0
  for (cards, par) in [(q, 7), (p, 5), (q, 5)] {
    shelf.note_crossing("mine", cards)
    expect shelf.mine().par() == par and shelf.mine().stars() == 3
  }

  shelf.change_to(with_trees())
  expect shelf.mine().par() is none and shelf.mine().stars() == 0
  shelf.change_to(blank)
  expect shelf.mine().best_loop() == p
  shelf.change_to(with_trees())
  shelf.note_crossing("mine", q)
  shelf.change_to(blank)
  expect shelf.mine().best_loop() == q
}

test "a best loop doesn't count on an unsound landscape, though it would cross" {
  var shelf = shelf_with(blank), flooded = copy blank
  shelf.note_crossing("mine", p)
  flooded.paint(spot_at(2, 8), :water)
  shelf.change_to(flooded)
  expect flooded.level("mine", none).is_crossed_by(p) and shelf.mine().par() is none
}

test "a withdrawn condition leaves the loop for good, but isn't cut from the best loop" {
  lake = Design.of(levels[4])
  var shelf = shelf_with(lake), stricter = copy lake
  expect shelf.keep_loop("mine", lake, loop_of(loop_a), [])
  shelf.note_crossing("mine", loop_of(loop_a))
  stricter.offer_sign(:straight, false)
  shelf.change_to(stricter)
  expect shelf.mine().loop_cards() == loop_of(loop_b) and shelf.mine().par() is none
  shelf.change_to(lake)
  expect shelf.mine().loop_cards() == loop_of(loop_b) and shelf.mine().par() == 7
}

test "a tab that's out of date changes nothing" {
  var shelf = shelf_with(with_trees())
  if each(false, true) { shelf.remove("mine") }
  before = copy shelf
  expect not shelf.redesign("mine", Design { ..blank, title: "Mine" }, blank)
  expect not shelf.keep_loop("mine", blank, p, [])
  expect not shelf.keep_loop("mine", with_trees(), p, q)
  shelf.note_crossing("mine", p)
  expect shelf == before
}

test "thirty are kept, in the order that they came" {
  var shelf = Shelf {}
  for number in 1..=30 { shelf.add("{number}", blank) }
  expect shelf.add("31", blank) fails Refusal.full
  shelf.remove("2")
  shelf.add("31", blank)
  reopened = json.decode<Shelf>(json.encode(shelf))
  expect reopened == shelf and reopened.landscapes.keys()[..3] == ["1", "3", "4"]
}

test "a received landscape keeps its par and its design, and is passed on as it came" {
  sent = Parcel { design: blank, cards: q }
  var shelf = Shelf {}
  expect shelf.receive("mine", sent) == "mine"
  expect shelf.mine().stars() == 0 and shelf.mine().best_loop() is none
  for (cards, stars) in [(q + q, 1), (q + loop_of("Flip if straight"), 2), (p, 3), (q, 3)] {
    shelf.note_crossing("mine", cards)
    expect shelf.mine().stars() == stars and shelf.mine().par() == 7
  }

  expect not shelf.redesign("mine", with_trees(), blank) and shelf.mine().parcel() == sent
}

test "a landscape is the same one only if it was received with the same design and par" {
  var shelf = shelf_with(blank)
  shelf.note_crossing("mine", p)
  other_way = loop_of(loop_p.replace("left", "right"))
  expect shelf.receive("a", Parcel { design: blank, cards: p }) == "a"
  expect shelf.receive("b", Parcel { design: blank, cards: other_way }) == "a"
  expect shelf.receive("c", Parcel { design: blank, cards: q }) == "c"
  expect shelf.receive("d", Parcel { design: Design { ..blank, station_name: "X" }, cards: p })
    == "d"
}

test "a loop that crosses is no proof of par if it's too long, or has a card that isn't offered" {
  var shelf = Shelf {}
  parcel = each(
    Parcel { design: blank, cards: p + p + p },
    Parcel { design: Design { ..blank, signs: [] }, cards: q },
    Parcel { design: Design { ..blank, actions: [:lift] }, cards: p },
    Parcel { design: blank, cards: [] },
  )
  expect shelf.receive("a", parcel) fails Refusal.uncrossed
}
