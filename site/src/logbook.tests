import ./atlas { levels }

test "every card that a level offers comes back as it was saved" {
  puzzle = levels[each(0..levels.size)]
  kept = each(puzzle.offered_cards(), List<Card>())
  var book = Logbook {}
  expect book.keep_loop(puzzle, kept, [])
  expect json.decode<Logbook>(json.encode(book)).loop_for(puzzle) == kept
}

// Cards are saved by their labels, so rewording one would drop it from every saved loop.
test "the labels that players have saved are still read" {
  book = json.decode<Logbook>("""
    \{"open": "home", "best": \{}, "loops": \{"home": [
      "Lift if straight", "Swing left if left curve", "Swing right if right curve",
      "Flip if dead end", "Swap unless tree on left", "Lay unless tree on right",
      "Drive unless rail behind", "Drive"
    ]}}
    """)
  expect book.loop_for(levels[11]) == [
    Card { action: :lift, condition: :when(:straight) },
    Card { action: :swing_left, condition: :when(:left_curve) },
    Card { action: :swing_right, condition: :when(:right_curve) },
    Card { action: :flip, condition: :when(:dead_end) },
    Card { action: :swap, condition: :unless(:tree_left) },
    Card { action: :lay, condition: :unless(:tree_right) },
    Card { action: :drive, condition: :unless(:rail_behind) },
    Card { action: :drive },
  ]
}
