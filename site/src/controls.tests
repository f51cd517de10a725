import test_tabs { css, open_tab, wait }

with test_tabs

test "a step plays one card, and stepping back undoes it" {
  tab = open_tab("/")
  tab.click("Step")
  wait(3s)
  expect tab.texts(css(".on-hook")) == ["1"]
  expect tab.texts(css(".on-ground")) == ["2", "3", "4", "5", "6", "7"]
  tab.click("Step back")
  expect tab.count(css(".on-ground")) == 7 and tab.is_disabled("Step back")
}

test "three quick presses of Step play three cards" {
  tab = open_tab("/")
  for _ in 0..3 { tab.click("Step") }
  wait(3s)
  expect tab.value("Journey") == "3"

  // The line ended in column 6 of row 8, so the first piece is now in column 7.
  expect tab.attribute(css(".on-ground", text: "1"), "transform") == "translate(420.0 415.7)"
}

test "a pause holds the crane in mid swing, and Run carries on from there" {
  tab = open_tab("/")
  tab.click("Run")
  wait(750ms)
  tab.click("Pause")
  held = tab.attribute(css(".crane"), "transform")
  wait(2s)
  expect tab.attribute(css(".crane"), "transform") == held and tab.value("Journey") == "1"
  tab.click("Run")
  wait(300ms)
  expect tab.value("Journey") == "2"
}

test "a faster run ends sooner, and Run then starts it again" {
  tab = open_tab("/")
  tab.click("10×")
  tab.click("Run")
  wait(300ms)
  expect tab.value("Journey") == "4" and tab.is_disabled("Step")
  tab.click("Run")
  expect tab.value("Journey") == "0" and tab.is_visible("Pause")
}

test "moving the slider stops the run at that step" {
  tab = open_tab("/")
  tab.click("Run")
  tab.type("Journey", "2")
  wait(2s)
  expect tab.value("Journey") == "2" and tab.texts(css(".on-hook")) == ["1"]
  expect tab.attribute(css(".footprint"), "transform") == "translate(420.0 415.7) rotate(0.0)"
  tab.click("Rewind")
  expect tab.count(css(".on-hook")) == 0 and tab.count(css(".footprint")) == 0
}
