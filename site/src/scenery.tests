import test_tabs { css, open_tab }
import ./atlas { levels }
import ./helpers { open_with, solution, wind_to_the_end }
import ./land { Ground }

test "the map shows the chart's trees, houses and station" with test_tabs {
  tab = open_tab("/")
  expect tab.count(css(".tree")) == 40
  expect tab.count(css(".house")) == 3

  // The station is in column 18 of row 4.
  expect tab.attribute(css(".station"), "transform") == "translate(1080.0 207.8)"
  expect tab.texts(css(".sign text")) == ["Little Sleeper"]
}

test "everything is drawn on the tile where the rules have it" with test_tabs {
  trestle = levels[9]
  tab = open_with(trestle.id, "Drive")
  for ground in [Ground.tree, Ground.house, Ground.station] {
    for tile in trestle.land.tiles_of(ground) {
      expect tab.count(css(".{ground.name}[transform='translate({center(tile).svg()})']")) == 1
    }
  }

  expect tab.count(css("[transform='translate(780.0 415.7)'] > .bridge")) == 1
  expect tab.attribute(css(".water"), "d") == shoreline.outline(trestle.land)
}

test "at Journey's End the hook comes to rest over the station's name, not under it"
    with test_tabs {
  tab = open_with("home", solution("home"))
  wind_to_the_end(tab)
  expect tab.bounding_box(css(".grab")).overlaps(tab.bounding_box(css(".sign")))

  // An SVG is painted in order, so what comes later is on top.
  expect tab.count(css(".sign ~ .crane")) == 1
}

// The boom can reach anywhere, so no place for a name is safe, and only the order of painting is.
test "on every landscape, the engine, its crane and their loads are above the name" with test_tabs {
  set_time_limit(120s)
  level = levels[each(0..levels.size)]
  tab = open_with(level.id, solution(level.id))
  train = ":is(.engine, .crane, .on-deck, .on-hook)"
  for steps in ["1", "2", tab.attribute("Journey", "max") else panic("the slider has no end")] {
    tab.type("Journey", steps)
    expect tab.count(css(train)) >= 2 and tab.count(css(".sign ~ {train}")) == tab.count(css(train))
  }
}

test "the trees, which hang over the engine, are clear of every station's name" with test_tabs {
  set_time_limit(120s)
  tab = open_tab("/")
  for index, level in levels {
    tab.click(css("[role=tab]:nth-child({index + 1})"))
    expect tab.texts(css(".sign text")) == [level.station]
    name = tab.bounding_box(css(".sign text"))
    expect not tab.bounding_boxes(css(".tree")).any(tree => tree.overlaps(name))
  }
}
