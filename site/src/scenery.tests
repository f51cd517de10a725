import test_tabs { css, open_tab }
import ./atlas { levels }
import ./helpers { open_with }
import ./land { Ground }

test "the map shows the chart's trees, houses and station" with test_tabs {
  tab = open_tab("/")
  expect tab.count(css(".tree")) == 40
  expect tab.count(css(".house")) == 3

  // The station is in column 18 of row 4.
  expect tab.attribute(css(".station"), "transform") == "translate(1080.0 207.8)"
  expect tab.texts(css(".sign text")) == ["Little Sleeper"]
}

test "everything is drawn on the tile where the rules have it" with test_tabs {
  trestle = levels[9]
  tab = open_with(trestle.id, "Drive")
  for ground in [Ground.tree, Ground.house, Ground.station] {
    for tile in trestle.land.tiles_of(ground) {
      expect tab.count(css(".{ground.name}[transform='translate({center(tile).svg()})']")) == 1
    }
  }

  expect tab.count(css("[transform='translate(780.0 415.7)'] > .bridge")) == 1
  expect tab.attribute(css(".water"), "d") == shoreline.outline(trestle.land)
}
