import test_tabs { css, open_tab }
import ./atlas { levels }
import ./design { Design, blank }
import ./helpers {
  go_to_level, open_made, open_with, plain_loop, solution, spot_at, wind_to_the_end, with_loose,
}
import ./land { Ground }

test "the map shows the chart's trees, houses and station" with test_tabs {
  tab = open_tab("/")
  expect tab.count(css(".tree")) == 40
  expect tab.count(css(".house")) == 3

  // The station is in column 18 of row 4.
  expect tab.attribute(css(".station"), "transform") == "translate(1080.0 207.8)"
  expect tab.texts(css(".sign text")) == ["Little Sleeper"]
}

test "everything is drawn on the tile where the rules have it" with test_tabs {
  trestle = levels[9]
  tab = open_with(trestle.id, "Drive")
  for ground in [Ground.tree, Ground.house, Ground.station] {
    for tile in trestle.land.tiles_of(ground) {
      expect tab.count(css(".{ground.name}[transform='translate({center(tile).svg()})']")) == 1
    }
  }

  expect tab.count(css("[transform='translate(780.0 415.7)'] > .bridge")) == 1
  expect tab.attribute(css(".water"), "d") == shoreline.outline(trestle.land)
}

test "at Journey's End the hook comes to rest over the station's name, not under it"
    with test_tabs {
  tab = open_with("home", solution("home"))
  wind_to_the_end(tab)
  expect tab.bounding_box(css(".grab")).overlaps(tab.bounding_box(css(".sign")))

  // An SVG is painted in order, so what comes later is on top.
  expect tab.count(css(".sign ~ .crane")) == 1
}

// The boom can reach anywhere, so no place for a name is safe, and only the order of painting is.
test "on every landscape, the engine, its crane and their loads are above the name" with test_tabs {
  set_time_limit(120s)
  level = levels[each(0..levels.size)]
  tab = open_with(level.id, solution(level.id))
  train = ":is(.engine, .crane, .on-deck, .on-hook)"
  for steps in ["1", "2", tab.attribute("Journey", "max") else panic("the slider has no end")] {
    tab.type("Journey", steps)
    expect tab.count(css(train)) >= 2 and tab.count(css(".sign ~ {train}")) == tab.count(css(train))
  }
}

test "the trees, which hang over the engine, are clear of every station's name" with test_tabs {
  set_time_limit(120s)
  tab = open_tab("/")
  for index, level in levels {
    go_to_level(tab, index + 1)
    expect tab.texts(css(".sign text")) == [level.station_name]
    name = tab.bounding_box(css(".sign text"))
    expect not tab.bounding_boxes(css(".tree")).any(tree => tree.overlaps(name))
  }
}

test "the longest name stays on its sign and on the map, wherever the station is" with test_tabs {
  set_time_limit(120s)
  (column, row, letter) = each((1, 1, "W"), (21, 15, "🚂"), (21, 2, "Ж"))
  tab = open_made(
    Design { ..blank, station: spot_at(column, row), station_name: letter.repeat(30) },
    plain_loop,
  )
  (name, board) = (tab.bounding_box(css(".sign text")), tab.bounding_box(css(".sign rect")))
  map = tab.bounding_box(css(".landscape"))
  expect map.x < board.x < name.x
    and name.x + name.width < board.x + board.width < map.x + map.width
  expect map.y < board.y and board.y + board.height < map.y + map.height
}

test "a made landscape's sign keeps clear of the track, and no tree is painted over its name"
    with test_tabs {
  var wooded = Design { ..blank, station: spot_at(5, 9) }
  for column in [4, 5, 6, 15] { wooded.paint(spot_at(column, 10), :tree) }
  tab = open_made(wooded, plain_loop)
  expect tab.attribute(css(".sign"), "transform") == "translate(240.0 473.7)"

  // The trees in columns 4 and 5 are right under the name, and the other two are clear of it.
  expect tab.count(css(".tree")) == 4 and tab.count(css(".sign ~ .tree")) == 2

  // Nobody can tell where a line will be laid, so the name goes under every piece.
  expect tab.count(css(".sign ~ .piece")) == 7
}

test "a bridge lies along its piece, or else crosses the water" {
  var river = with_loose(blank, spot_at(3, 3), 2)
  for column in 1..=21 { river.paint(spot_at(column, 3), :water) }
  for (column, row) in [(3, 3), (9, 3), (15, 12)] { river.paint(spot_at(column, row), :bridge) }
  expect [spot_at(3, 3), spot_at(9, 3), spot_at(15, 12)].map(
    spot => span(spot.tile(), river.land(), river.start().on_ground())
  ) == [120.0, 60.0, 0.0]
}
