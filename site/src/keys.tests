import test_tabs { BrowserTab, css, wait }
import ./design { blank }
import ./helpers { loop_b, loop_p, open_made, open_with, saved_design, wind_to_the_end }

with test_tabs

test "with the focus on a condition, the keys play, and only an arrow changes it" {
  picker = "When to play card 2"
  tab = open_with("horseshoe", loop_b)
  tab.set_frame_rate(10)
  tab.type("Journey", "3")
  tab.focus(picker)
  for (letter, step) in [("a", "2"), ("s", "3"), ("w", "0")] {
    tab.press(letter)
    wait(2s)
    expect tab.value("Journey") == step and tab.value(picker) == "if left curve"
  }

  tab.press("r")
  expect tab.is_visible("Pause") and tab.value(picker) == "if left curve"
  tab.press("down")
  expect tab.value(picker) == "if right curve"
}

test "with the focus on one of Build's choices the keys play, and in a name they type" {
  tab = open_made(blank, loop_p)
  wind_to_the_end(tab)
  tab.click("Build")
  tab.press_in("Piece 7’s shape", "r")
  wait(1s)
  expect tab.is_visible("Pause") and tab.value("Journey") != "0"
  tab.press_in("Piece 1 heads", "w")
  expect tab.is_visible("Run") and tab.value("Journey") == "0"
  expect saved_design(tab) == blank and tab.is_disabled("Undo")
  expect tab.is_visible("Par is 5, the length of your best loop.")
  for field in ["Title", "Station’s name"] {
    tab.type(field, "Straw")
    tab.press("r")
    wait(1s)
    expect tab.value(field) == "Strawr" and tab.is_visible("Run") and tab.value("Journey") == "0"
  }
}
