import random
import test_tabs { BoundingBox, BrowserTab, css, open_blank_tab, open_tab, wait }
import ./design { blank }
import ./helpers {
  arrive_with, listed, loop_of, make_blank, mine, news, news_panel, open_at_build_desk, open_made,
  par_and_stars, plain_loop, point_to, run_to_the_end, saved_design, saved_shelf, sheet, spot_at,
  store_shelf, tree_dodging_loop, use_tool_at, wind_to_the_end, with_trees,
}
import ./grid { Tile }
import ./land { Ground }
import ./plane { polar }

with test_tabs

fn has_only(tab: BrowserTab, ground: Ground, tiles: [(Int, Int)]) -> Bool {
  saved_design(tab).land().tiles_of(ground)
    == tiles.map(((column, row)) => spot_at(column, row).tile())
}

fn standing(tab: BrowserTab) -> (Text, Int) {
  tab.click("Loop")
  found = par_and_stars(tab)
  expect tab.is_enabled("Copy link") == (found.0 != "no par")
  tab.click("Build")
  found
}

fn plant_trees(tab: BrowserTab, label: Str = "Tree") {
  tab.click("Build")
  use_tool_at(tab, label, 10, 7)
  use_tool_at(tab, label, 14, 9)
}

test "par goes when trees stop the best loop, and comes back when they're undone" {
  set_time_limit(120s)
  tab = open_at_build_desk()
  wind_to_the_end(tab)
  use_tool_at(tab, "Water", 3, 2)
  expect tab.is_visible("Column 3, row 2: water") and standing(tab) == ("par 5", 3)
  plant_trees(tab)
  expect standing(tab) == ("no par", 0)
  wind_to_the_end(tab)
  expect tab.is_visible("Stranded on lap 5, card 2")
  for _ in 0..2 { tab.click("Undo") }
  expect standing(tab) == ("par 5", 3) and has_only(tab, :water, [(3, 2)])
  for _ in 0..2 { tab.click("Redo") }
  tab.click("Loop")
  arrive_with(tab, tree_dodging_loop)
  plant_trees(tab, label: "Grass")
  expect standing(tab) == ("par 7", 3) and tab.count(css(".tree")) == 0
  tab.click("Loop")
  arrive_with(tab, plain_loop)
  expect par_and_stars(tab) == ("par 5", 3)
}

test "a quick drag paints every tile on its way but the station, and is one step" {
  tab = open_at_build_desk()
  tab.click("House")
  point_to(tab, 17, 8)
  tab.pointer_down()
  point_to(tab, 21, 8)
  tab.point_at(sheet, 1400.0, 363.0)
  tab.pointer_up()
  point_to(tab, 1, 1)
  expect has_only(tab, :house, [(17, 8), (18, 8), (19, 8), (21, 8)])
  tab.click("Undo")
  expect saved_design(tab) == blank and tab.is_disabled("Undo")
}

test "the station and the pieces go where a press ends, and disturb nothing on the way" {
  tab = open_made(with_trees(), plain_loop)
  tab.click("Build")
  tab.click("Station")
  point_to(tab, 10, 7)
  tab.pointer_down()
  point_to(tab, 12, 7)
  tab.pointer_up()
  expect saved_design(tab) == Design { ..with_trees(), station: spot_at(12, 7) }
  use_tool_at(tab, "Piece 1", 1, 15)
  expect saved_design(tab).rear.spot == spot_at(1, 15)
}

test "water under a piece, or the station, makes it unsound until that's mended" {
  (label, column, fault) =
    each(("Water", 4, "Piece 3 is on water."), ("Station", 8, "Piece 7 is on the station."))
  tab = open_at_build_desk()
  use_tool_at(tab, label, column, 8)
  expect tab.attribute(css(".fault"), "d") == hexagon(spot_at(column, 8).tile())
  tab.reload()
  expect tab.has_text(news_panel, fault) and tab.is_disabled("Run")
  tab.click("Build")
  use_tool_at(tab, "Bridge", column, 8)
  expect tab.is_enabled("Run") == (label == "Water")
}

test "piece 7 is put loose on any tile, and keeps its heading when it's moved" {
  tab = open_at_build_desk()
  use_tool_at(tab, "Choose", 12, 8)
  tab.type("Piece 7 starts", "loose")
  tab.type("Piece 7 heads", "southeast")
  wind_to_the_end(tab)
  expect tab.texts(news)
    == ["Stranded on lap 5, card 3", "The next piece points another way, so the ends don’t meet."]
  tab.type("Piece 7 heads", "west")
  wind_to_the_end(tab)
  expect tab.has_text(news_panel, "Arrived")
  use_tool_at(tab, "Piece 7", 8, 8)
  expect saved_design(tab).seventh == :loose(Placing { spot: spot_at(8, 8), heading: 3 })
  expect tab.count(css(".roster .apart")) == 0
  wind_to_the_end(tab)
  expect tab.has_text(news_panel, "Arrived")
}

test "the keys choose a tile, stop at the edge, and paint" {
  tab = open_at_build_desk()
  tab.press_in("Tree", "enter")
  tab.focus(sheet)
  for _ in 0..9 { tab.press("up") }
  tab.press("left")
  expect tab.is_visible("Column 10, row 1: grass")
  tab.press(each("enter", "space"))
  tab.press("down")
  tab.key_down("shift")
  for _ in 0..2 { tab.press("right") }
  tab.key_up("shift")
  expect has_only(tab, :tree, [(10, 1), (10, 2), (11, 2), (12, 2)])
  tab.press("ctrl+z")
  expect has_only(tab, :tree, [(10, 1)])
}

test "on a phone a finger paints, into the corner and when zoomed in, and nothing scrolls" {
  set_time_limit(120s)
  tab = open_blank_tab()
  tab.add_touch_screen()
  tab.resize(390, 700)
  tab.visit("/")
  tab.tap("Workshop")
  tab.tap("New blank landscape")
  tab.tap("Water")
  before = tab.bounding_box(sheet)
  (from, to) = (center(spot_at(21, 15).tile()), center(spot_at(19, 15).tile()))
  tab.finger_down(sheet, from.x, from.y)
  tab.finger_move(sheet, to.x, to.y)
  tab.finger_up()
  expect has_only(tab, :water, [(19, 15), (20, 15), (21, 15)]) and tab.bounding_box(sheet) == before
  expect not tab.overflows_horizontally(css("html"))

  tab.tap("Choose")
  tab.tap("Zoom in")
  wait(1s)
  tab.tap("Tree")
  zoomed = tab.bounding_box(sheet)
  (left, right) = (center(spot_at(9, 6).tile()), center(spot_at(11, 6).tile()))
  tab.finger_down(sheet, left.x, left.y)
  tab.finger_move(sheet, right.x, right.y)
  tab.finger_up()
  for _ in 0..2 { tab.tap(sheet) }
  wait(1s)
  expect zoomed.width > 1.9 * before.width and tab.bounding_box(sheet) == zoomed
  expect has_only(tab, :tree, [(9, 6), (10, 6), (11, 6), (11, 8)])
}

test "a tab that's paused on a landscape doesn't undo another tab's trees or best loop" {
  set_time_limit(120s)
  first = open_made(blank, plain_loop)
  first.type("Journey", "12")
  second = open_tab("/")
  plant_trees(second)
  expect first.value("Journey") == "0" and first.count(css(".tree")) == 2
  second.click("Loop")
  arrive_with(second, tree_dodging_loop)
  run_to_the_end(first)
  for tab in [first, second] {
    tab.reload()
    expect tab.count(css(".tree")) == 2 and par_and_stars(tab) == ("par 7", 3)
  }

  expect saved_shelf(first).landscapes.get(mine)?.best_loop() == loop_of(tree_dodging_loop)
  for tab in [first, second] { make_blank(tab) }
  first.reload()
  expect listed(first).size == 3
}

test "an arrival on a landscape that has changed unheard doesn't set its par" {
  tab = open_made(blank, plain_loop)
  var newer = saved_shelf(tab)
  expect newer.redesign(mine, with_trees(), blank)
  newer.note_crossing(mine, loop_of(tree_dodging_loop))
  store_shelf(tab, newer, is_heard: false)
  wind_to_the_end(tab)
  expect saved_shelf(tab) == newer and par_and_stars(tab) == ("par 7", 3)
}

// The frame's right edge then cuts (14, 7) and (14, 9) in half, and the house is beyond it.
fn open_zoomed() -> BrowserTab {
  tab = open_at_build_desk()
  tab.resize(1366, 650)
  use_tool_at(tab, "House", 16, 7)
  tab.click("Choose")
  for _ in 0..2 { tab.click("Zoom in") }
  wait(1s)
  tab
}

fn drag_through(tab: BrowserTab, points: [Point], by_finger: Bool) {
  if by_finger {
    tab.finger_down(sheet, points[0].x, points[0].y)
    for at in points[1..] { tab.finger_move(sheet, at.x, at.y) }
    tab.finger_up()
  } else {
    tab.point_at(sheet, points[0].x, points[0].y)
    tab.pointer_down()
    for at in points[1..] { tab.point_at(sheet, at.x, at.y) }
    tab.pointer_up()
  }
}

fn centers(tiles: [(Int, Int)]) -> List<Point> {
  tiles.map(((column, row)) => center(spot_at(column, row).tile()))
}

test "a stroke that leaves a zoomed map paints only what's in the frame, and is one step" {
  set_time_limit(120s)
  tab = open_zoomed()
  before = saved_design(tab)
  tab.click("Water")
  drag_through(tab, centers([(13, 7), (17, 7), (17, 9), (13, 9)]), each(false, true))
  expect has_only(tab, :water, [(13, 7), (14, 7), (13, 9), (14, 9)])
  expect has_only(tab, :house, [(16, 7)])
  tab.click("Undo")
  expect saved_design(tab) == before
}

test "letting go outside a zoomed map's frame moves neither the station nor a piece" {
  set_time_limit(120s)
  tab = open_zoomed()
  before = saved_design(tab)
  for label in ["Station", "Piece 1", "Piece 7"] {
    tab.click(label)
    for by_finger in [false, true] {
      drag_through(tab, centers([(13, 7), (16, 7)]), by_finger)
      expect saved_design(tab) == before
    }
  }
}

fn is_inside(box: BoundingBox, pixel: Point, margin: F64) -> Bool {
  box.x - margin <= pixel.x <= box.x + box.width + margin
    and box.y - margin <= pixel.y <= box.y + box.height + margin
}

// The point of the map that's drawn at this pixel of the window, whether or not it's hidden.
fn on_map(picture: BoundingBox, pixel: Point) -> Point {
  map_corner + Point {
    x: (pixel.x - picture.x) / picture.width * map_size.x,
    y: (pixel.y - picture.y) / picture.height * map_size.y,
  }
}

// A tile that the stroke only grazes, by a tenth of its width, may go either way.
test "at any zoom, a stroke paints the tiles that it passes over in the frame, and no others" {
  set_time_limit(120s)
  (width, height, by_finger) = each((1366, 650, false), (390, 700, true))
  var dice = random.new(1)
  tab = open_at_build_desk()
  tab.resize(width, height)
  for scale in [1, 2, 4] {
    tab.click("Choose")
    if scale > 1 { tab.click("Zoom in") }
    tab.click("Water")
    for _ in 0..5 {
      // The view follows the chosen tile.
      tab.press_in(sheet, ["left", "right", "up", "down"][dice.below(4)])
      wait(1s)
      (frame, picture) = (tab.bounding_box(css(".landscape")), tab.bounding_box(sheet))

      // A stroke starts in the frame, and may go beyond it, as far as the window's edge.
      pixels = [0.8, 1.3, 1.3, 1.3].map(spread => Point {
        x: (frame.x + frame.width * (0.5 + spread * (dice.float() - 0.5))).clamp(
          1.0,
          F64(width - 1),
        ),
        y: (frame.y + frame.height * (0.5 + spread * (dice.float() - 0.5))).clamp(
          1.0,
          F64(height - 1),
        ),
      })

      var surely = Set<Tile>(), perhaps = Set<Tile>()
      for leg in 1..pixels.size {
        for i in 0..=1000 {
          pixel = pixels[leg - 1] + (pixels[leg] - pixels[leg - 1]) * (F64(i) / 1000.0)
          at = on_map(picture, pixel)
          near = Set.of(List.filled_by(6, side => tile_at(at + polar(6.0, 60.0 * F64(side)))))
          if is_inside(frame, pixel, 1.0) {
            for tile in near { perhaps.add(tile) }
          }

          if is_inside(frame, pixel, -1.0) and near.size == 1 { surely.add(tile_at(at)) }
        }
      }

      drag_through(tab, pixels.map(pixel => on_map(picture, pixel)), by_finger)
      painted = saved_design(tab).land()
      expect painted.tiles_of(:water).filter(tile => not perhaps.has(tile)) == []
      expect surely.keys().filter(tile => painted.at(tile) == :grass) == []
      tab.click("Undo")
      expect saved_design(tab) == blank and tab.is_disabled("Undo")
    }
  }
}
