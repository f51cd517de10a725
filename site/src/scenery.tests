import test_tabs { css, open_tab }

test "the map shows the chart's trees, houses and station" with test_tabs {
  tab = open_tab("/")
  expect tab.count(css(".tree")) == 40
  expect tab.count(css(".house")) == 3

  // The station is in column 18 of row 4.
  expect tab.attribute(css(".station"), "transform") == "translate(1080.0 207.8)"
  expect tab.texts(css(".sign text")) == ["Little Sleeper"]
}
