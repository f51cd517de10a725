import test_tabs { css, open_tab, wait }
import ./grid { Tile }
import ./helpers {
  best_loop_offer, go_to_level, news, news_body, news_heading, open_at_build_desk, open_with,
  par_and_stars, roster, run_to_the_end, use_tool_at, wind_to_the_end,
}
import ./plane { hexagon }

with test_tabs

test "a stranded engine names its card on the map, in the loop and in words" {
  tab = open_tab("/")
  tab.click("Run")
  wait(1s)
  expect tab.texts(news) == ["Lap 1, card 3", "Lay"] and tab.count(css(".stop")) == 0
  wait(2s)
  expect tab.texts(news) == [
    "Stranded on lap 2, card 1",
    "The crane is pointing ahead. It has to swing back before it can lift.",
  ]
  expect tab.texts(css(".stop text")) == ["Card 1: Lift"]
  expect tab.texts(css(".culprit b")) == ["Lift"]
}

test "a loop that never drives stops at the piece under the wheels" {
  tab = open_tab("/")
  tab.click("Add Swing left")
  tab.click("10×")
  tab.click("Run")
  wait(1s)
  expect tab.texts(news)
    == ["Stranded on lap 4, card 1", "The last piece is under the wheels. Drive off it first."]
  expect tab.texts(css(".roster b")) == ["4", "5", "6", "7", "1", "2", "3"]
  expect tab.texts(roster)[0] == "4 engine"
}

test "the roster lists the pieces in the order that they come free" {
  tab = open_tab("/")
  tab.type("Journey", "1")
  expect tab.texts(roster) == ["2 next", "3", "4 engine", "5", "6", "7", "1 hook"]
  expect tab.attribute(css(".roster li:nth-child(2) svg"), "aria-label") == "left curve"
  expect tab.attribute(css(".roster li:nth-child(4) svg"), "aria-label") == "right curve"
}

test "the trail follows the engine, and stays with its tag while the loop is mended" {
  tab = open_tab("/")
  tab.click("Clear the loop")
  tab.click("Add Drive")
  tab.click("Run")
  wait(2s)

  // It drives over three pieces, with four dots to each, from column 3 of row 9 to column 6 of
  // row 8.
  route = tab.attribute(css(".route"), "d") else panic("there's no trail")
  expect route.starts_with("M 210.0 467.7 h 0") and route.ends_with("M 360.0 415.7 h 0")
  expect route.bytes.count(byte => byte == 'M') == 13
  expect tab.attribute(css(".obstacle"), "d")?.starts_with("M 450.0 433.0") == true

  tab.click("Add Lift")
  tab.click("Remove card 1")
  expect tab.attribute(css(".route.old"), "d") == route
  expect tab.attribute(css("path.onward"), "d") == "M 360.0 415.7 L 375.0 415.7 L 390.0 415.7"
  expect tab.texts(css(".stop.old text")) == ["Card 1: Drive"]
  expect tab.attribute(css(".route:not(.old)"), "d") == "M 210.0 467.7 h 0"
  expect tab.count(css(".culprit")) == 0

  go_to_level(tab, 4)
  expect tab.count(css(".old")) == 0
}

test "winding back to see what went wrong doesn't lose the tag, or bring back an older one" {
  tab = open_with("meadow", "Lift, Lift")
  wind_to_the_end(tab)
  tab.click("Clear the loop")
  tab.click("Add Drive")
  wind_to_the_end(tab)
  route = tab.attribute(css(".route:not(.old)"), "d")
  tab.click(each("Rewind", "Step back"))
  tab.click("Add Lift")
  expect tab.texts(css(".stop.old text")) == ["Card 1: Drive"]
  expect tab.attribute(css(".route.old"), "d") == route
}

test "a loop that only swings is told that it's getting nowhere" {
  tab = open_tab("/")
  tab.click("Clear the loop")
  tab.click("Add Swing right")
  tab.click("Run")
  wait(1s)
  expect tab.is_visible("Getting nowhere") and tab.is_visible("Run")
}

test "each way of being stranded has its own words" {
  (level_id, cards, words) = each(
    ("meadow", "Lift, Lift", "There’s already a piece on the hook."),
    ("ponds", "Flip", "There’s nothing on the hook."),
    ("marsh", "Swap", "There’s nothing on the hook, and nothing aboard."),
    (
      "meadow",
      "Lift, Lay",
      "The crane is pointing behind. It has to swing ahead before it can lay.",
    ),
    ("meadow", "Drive", "There’s no track ahead to drive onto."),
    ("causeway", "Lift, Swing right, Lay, Swing right, Drive", "The line has run into water."),
  )
  tab = open_with(level_id, cards)
  run_to_the_end(tab)
  expect tab.texts(news_body) == [words]
}

test "a loop can meet a house, meet its own track or run out of coal on a real map" {
  (level_id, cards, heading, words) = each(
    (
      "orchard",
      "Swap if right curve, Lift unless right curve, Swap if dead end, Drive unless left curve, Swing right unless tree on right, Lay unless tree on right, Swing right unless right curve",
      "Stranded on lap 19, card 6",
      "The line has run into somebody’s house.",
    ),
    (
      "marsh",
      "Swing left, Lay if right curve, Swing right unless straight, Drive, Lift unless right curve, Swing right unless dead end, Flip if left curve, Lay unless right curve, Swing left unless left curve, Swap if left curve, Lay if dead end, Drive unless right curve, Flip if left curve",
      "Stranded on lap 9, card 4",
      "The line has run into its own track.",
    ),
    (
      "trestle",
      "Drive unless rail behind, Swap if right curve, Lift unless right curve, Swing left unless left curve, Flip unless straight, Lay unless right curve, Swing left unless right curve",
      "Getting nowhere",
      "The engine carries coal for 120 laps, and has burned it all.",
    ),
  )
  tab = open_with(level_id, cards)
  wind_to_the_end(tab)
  expect tab.texts(news) == [heading, words]
}

test "the tag names the card's condition, and keeps it when the card is given another" {
  condition = each("if straight", "unless left curve")
  tab = open_with("marsh", "Lift, Lift {condition}")
  wind_to_the_end(tab)
  expect tab.texts(css(".stop text")) == ["Card 2: Lift {condition}"]
  expect tab.count(css(".obstacle")) == 0
  tab.type("When to play card 2", "if right curve")
  expect tab.texts(css(".stop.old text")) == ["Card 2: Lift {condition}"]

  // The old tag would be in the way of a new run, but the old trail stays.
  tab.type("Journey", "1")
  expect tab.count(css(".stop")) == 0 and tab.count(css(".route.old")) == 1
}

test "the tree or the ground that stranded the engine is outlined" {
  (level_id, tile, words) = each(
    ("hedgerow", Tile.at(5, 5), "A tree blocks the crane on that side."),
    ("trestle", Tile.at(1, 1), "The line has run into a tree."),
    ("causeway", Tile.at(11, 8), "The line has run into water."),
    ("horseshoe", Tile.at(5, -1), "The line has run to the edge of the map."),
  )
  tab = open_with(level_id, "Lift, Swing left, Lay, Swing left, Drive")
  wind_to_the_end(tab)
  expect tab.texts(css(".news.failed p")) == [words]
  expect tab.attribute(css(".obstacle"), "d") == hexagon(tile)
  tab.click("Step back")
  expect tab.count(css(".obstacle")) == 0
}

test "the piece on the bridge is drawn there, and is listed as loose" {
  tab = open_with("trestle", "Drive")
  expect tab.texts(roster) == ["1 next", "2", "3", "4 engine", "5", "6", "7 loose"]
  expect tab.attribute(css(".on-ground", text: "7"), "transform") == "translate(780.0 415.7)"
}

test "an unsound landscape has its news and no par, with any loop or none, until it's mended" {
  set_time_limit(120s)
  unsound: List<Text> = [
    "This landscape can’t be run",
    "Piece 1 is on water. Each piece needs grass or a bridge to itself.",
  ]
  tab = open_at_build_desk()
  wind_to_the_end(tab)
  use_tool_at(tab, "Water", 2, 8)
  tab.click("Loop")
  expect tab.texts(news) == unsound and tab.count(css(".news.failed")) == 1
  expect par_and_stars(tab) == ("no par", 0) and tab.is_disabled("Copy link")
  tab.click("Clear the loop")
  expect tab.texts(news) == unsound and tab.count(best_loop_offer) == 0

  tab.click("Build")
  use_tool_at(tab, "Bridge", 2, 8)
  tab.click("Loop")
  expect tab.texts(news_heading) == ["Ready to leave"] and tab.count(css(".news.failed")) == 0
  expect par_and_stars(tab) == ("par 5", 3) and tab.is_disabled("Run")
  expect tab.texts(best_loop_offer) == ["Bring back your best loop (5 cards)"]
}
