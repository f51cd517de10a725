import test_tabs { css, open_tab, wait }
import ./helpers { open_with }

with test_tabs

test "the manual opens, holds back the keys, and closes" {
  tab = open_tab("/")
  tab.click("How to play")
  expect tab.is_visible(Sign.dead_end.help) and tab.is_visible("The workshop")
  tab.press("r")
  tab.press("escape")
  expect not tab.is_visible(Sign.dead_end.help) and tab.is_visible("Run")
}

test "the manual is opened and closed by the keyboard" {
  tab = open_tab("/")
  tab.press("tab")
  tab.press_in("How to play", "enter")
  wait(1s)
  expect tab.is_visible(Sign.dead_end.help)
  tab.press("escape")
  expect not tab.is_visible(Sign.dead_end.help) and tab.is_focused("How to play")
}

test "one Escape closes the manual, wherever the focus or the pointer rests" {
  tab = open_tab("/")
  tab.click("How to play")
  for _ in 0..each(0..4) { tab.press("tab") }
  tab.hover(each(css("dialog h2"), "Close"))
  wait(1s)
  expect tab.is_visible(Sign.dead_end.help)
  tab.press("escape")
  expect not tab.is_visible(Sign.dead_end.help)
}

test "the lamps show what the crew sees" {
  tab = open_with("orchard", "Lift, Swap, Lift, Drive, Drive")
  expect tab.texts(css(".lit")) == ["rail behind"]

  // The engine has come to the tree in column 6 of row 6, and the curve points at the one beside
  // it.
  tab.type("Journey", "5")
  expect tab.texts(css(".lit")) == ["left curve", "dead end", "tree on left", "rail behind"]
  expect tab.count(css(".footprint.bad")) == 1
}

test "the manual explains Unlay, even from a landscape that doesn't offer it" {
  tab = open_tab("/")
  expect not tab.is_visible(Action.unlay.help)
  tab.click("How to play")
  expect tab.is_visible(Action.unlay.help)
  expect tab.has_text(css("dialog"), "Unlay is only for made and received landscapes.")
}
