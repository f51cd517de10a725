import ./atlas { levels }
import ./helpers { lake_loop, loop_of, mirrored_lake_loop, padded_lake_loop, solution }

const horseshoe = levels[4]

test "every card that a level offers comes back as it was saved" {
  puzzle = levels[each(0..levels.size)]
  kept = each(puzzle.offered_cards(), List<Card>())
  var book = Logbook {}
  expect book.keep_loop(puzzle, kept, [])
  expect json.decode<Logbook>(json.encode(book)).loop_for(puzzle) == kept
}

// Cards are saved by their labels, so rewording one would drop it from every saved loop.
test "the labels that players have saved are still read" {
  book = json.decode<Logbook>("""
    \{"open": "home", "best": \{}, "loops": \{"home": [
      "Lift if straight", "Swing left if left curve", "Swing right if right curve",
      "Flip if dead end", "Swap unless tree on left", "Lay unless tree on right",
      "Drive unless rail behind", "Drive"
    ]}}
    """)
  expect book.loop_for(levels[11]) == [
    Card { action: :lift, condition: :when(:straight) },
    Card { action: :swing_left, condition: :when(:left_curve) },
    Card { action: :swing_right, condition: :when(:right_curve) },
    Card { action: :flip, condition: :when(:dead_end) },
    Card { action: :swap, condition: :unless(:tree_left) },
    Card { action: :lay, condition: :unless(:tree_right) },
    Card { action: :drive, condition: :unless(:rail_behind) },
    Card { action: :drive },
  ]
}

test "each level's best loop comes back as it crossed, and is that level's alone" {
  puzzle = levels[each(0..levels.size)]
  var book = Logbook {}
  book.note_crossing(puzzle, loop_of(solution(puzzle.id)))
  reopened = json.decode<Logbook>(json.encode(book))
  expect reopened.best_loop(puzzle) == loop_of(solution(puzzle.id))
  expect levels.count(level => reopened.best_loop(level) is not none) == 1
}

test "the best loop is the first of the shortest to arrive, whatever the old record was" {
  loops = [padded_lake_loop, lake_loop, mirrored_lake_loop].map(loop_of)
  arrivals = [loops[each(0..3)], loops[each(0..3)], loops[each(0..3)]]
  old_record = each(5, 6, 7, 8)
  var book = json.decode<Logbook>("\{\"best\": \{\"horseshoe\": {old_record}}}")
  expect book.best_loop(horseshoe) is none
  for cards in arrivals { book.note_crossing(horseshoe, cards) }
  shortest = arrivals.sorted_by(cards => cards.size)[0]
  expect book.best_loop(horseshoe) == shortest
  expect book.best.get("horseshoe") == min(old_record, shortest.size)
}

test "a saved best loop that doesn't cross counts as none, and gives way to one that does" {
  labels =
    each("[]", `["Lift"]`, `["Lift", "Somersault", "Swing left", "Lay", "Swing left", "Drive"]`)
  var book = json.decode<Logbook>("\{\"best_loops\": \{\"horseshoe\": {labels}}}")
  expect book.best_loop(horseshoe) is none
  book.note_crossing(horseshoe, loop_of(padded_lake_loop))
  expect book.best_loop(horseshoe) == loop_of(padded_lake_loop)
}
