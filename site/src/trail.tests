const spot = Tile.at(3, 2)

// These snags are met on the page too, the first two in report.tests and the last in easel.tests.
test "a rare snag has its own words too, and marks its tile" {
  (snag, words) = each(
    (Snag.bad_ground(:house, spot), "The line has run into somebody’s house."),
    (Snag.track_in_the_way(spot), "The line has run into its own track."),
    (Snag.ends_differ(spot), "The next piece points another way, so the ends don’t meet."),
  )
  expect explain(:stranded(snag)) == words and obstacle(snag) == spot
}

test "running out of coal says how long it lasted" {
  expect explain(:out_of_coal) == "The engine carries coal for 120 laps, and has burned it all."
}
