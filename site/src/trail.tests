const spot = Tile.at(3, 2)

// report.tests reads the snags off the page, apart from ends that differ. The only loose piece is
// on a bridge that can't be reached from the side.
test "a rare snag has its own words too, and marks its tile" {
  (snag, words) = each(
    (Snag.bad_ground(:house, spot), "The line has run into somebody’s house."),
    (Snag.track_in_the_way(spot), "The line has run into its own track."),
    (Snag.ends_differ(spot), "The next piece points another way, so the ends don’t meet."),
  )
  expect explain(:stranded(snag)) == words and obstacle(snag) == spot
}

test "running out of coal says how long it lasted" {
  expect explain(:out_of_coal) == "The engine carries coal for 120 laps, and has burned it all."
}
