import test_tabs { BrowserTab, css, open_tab, wait }
import ./design { blank }
import ./helpers {
  all_saved, lake_loop, open_made, open_with, plain_loop, saved_design, solution, spot_at,
  wind_to_the_end, with_loose,
}

with test_tabs

test "the keys do what the manual says" {
  tab = open_tab("/")
  tab.press("s")
  tab.press("s")
  wait(1s)
  expect tab.value("Journey") == "2"
  tab.press("a")
  expect tab.value("Journey") == "1"
  tab.press("r")
  wait(3s)
  expect tab.value("Journey") == "4"
  tab.press("w")
  expect tab.value("Journey") == "0"
  tab.click("Add Drive")
  tab.press("ctrl+z")
  expect tab.is_visible("3 cards · par 5")
  tab.press("ctrl+shift+z")
  expect tab.is_visible("4 cards · par 5")
}

test "a key does nothing when its button would be disabled" {
  tab = open_tab("/")
  tab.type("Journey", "4")
  for key in ["ctrl+z", "ctrl+shift+z", "s"] { tab.press(key) }
  wait(1s)
  expect tab.value("Journey") == "4"
  tab.click("Clear the loop")
  for key in ["r", "s", "a"] { tab.press(key) }
  wait(1s)
  expect tab.is_visible("Ready to leave")
}

test "a held R counts as one press" {
  tab = open_with("meadow", solution("meadow"))
  tab.key_down("r")
  expect tab.is_visible("Pause")
  for _ in 0..3 {
    tab.key_repeat("r")
    expect tab.is_visible("Pause")
  }

  tab.key_up("r")
  tab.press("r")
  expect tab.is_visible("Run")
}

fn hold(tab: BrowserTab, key: Str, repeats: Int) {
  tab.key_down(key)
  for _ in 0..repeats { tab.key_repeat(key) }
  tab.key_up(key)
}

test "any key that works Run starts or pauses the engine once, however long it's held" {
  (key, repeats) = (each("r", "enter", "space"), each(0..4))
  tab = open_with("meadow", solution("meadow"))
  tab.focus("Run")
  for label in ["Pause", "Run"] {
    hold(tab, key, repeats)
    expect tab.texts(css(".run")) == [label]
  }
}

test "the keys for Step and Step back repeat while they're held" {
  tab = open_with("meadow", solution("meadow"))
  hold(tab, "s", 4)
  wait(1s)
  expect tab.value("Journey") == "5"
  hold(tab, "a", 2)
  expect tab.value("Journey") == "2"
}

test "with the focus on a condition, the keys play, and only an arrow changes it" {
  picker = "When to play card 2"
  tab = open_with("horseshoe", lake_loop)
  tab.set_frame_rate(10)
  tab.type("Journey", "3")
  tab.focus(picker)
  for (letter, step) in [("a", "2"), ("s", "3"), ("w", "0")] {
    tab.press(letter)
    wait(2s)
    expect tab.value("Journey") == step and tab.value(picker) == "if left curve"
  }

  tab.press("r")
  expect tab.is_visible("Pause") and tab.value(picker) == "if left curve"
  tab.press("down")
  expect tab.value(picker) == "if right curve"
}

test "with the focus on one of Build's choices the keys play, and in a name they type" {
  tab = open_made(blank, plain_loop)
  wind_to_the_end(tab)
  tab.click("Build")
  tab.press_in("Piece 7’s shape", "r")
  wait(1s)
  expect tab.is_visible("Pause") and tab.value("Journey") != "0"
  tab.press_in("Piece 1 heads", "w")
  expect tab.is_visible("Run") and tab.value("Journey") == "0"
  expect saved_design(tab) == blank and tab.is_disabled("Undo")
  expect tab.is_visible("Par is 5, the length of your best loop.")
  for field in ["Title", "Station’s name"] {
    tab.type(field, "Straw")
    tab.press("r")
    wait(1s)
    expect tab.value(field) == "Strawr" and tab.is_visible("Run") and tab.value("Journey") == "0"
  }
}

// Each key, and what the Run button and the slider then show. Shift with a letter plays nothing.
const presses: List<(Text, Text, Text)> = [
  ("r", "Pause", "0"), ("w", "Run", "0"), ("s", "Run", "0"), ("s", "Run", "1"), ("s", "Run", "2"),
  ("a", "Run", "1"), ("shift+r", "Run", "1"), ("shift+s", "Run", "1"),
  ("shift+a", "Run", "1"), ("shift+w", "Run", "1"), ("w", "Run", "0"),
]

test "on every control of a desk but the names, the keys play and change nothing" {
  set_time_limit(120s)
  loose = with_loose(blank, spot_at(12, 3), 0)
  tab = open_made(loose, "Lift, Swing left if straight, Lay")
  tab.click(each("Loop", "Build"))
  before = all_saved(tab)
  var choices = 0
  tab.focus(css(".desk :is([aria-label='Clear the loop'], .tool-seventh)"))
  while tab.count(css(".desk :focus")) > 0 {
    choices += tab.count(css("select:focus"))
    if tab.count(css(".names :focus")) == 0 {
      for (letter, label, step) in presses {
        tab.press(letter)
        expect tab.texts(css(".run")) == [label] and tab.value("Journey") == step
      }

      expect all_saved(tab) == before and tab.is_disabled("Undo")
    }

    tab.press("tab")
  }

  expect choices == tab.count(css("select")) and choices >= 3
}

test "an open list is left to the browser" {
  tab = open_made(blank, plain_loop)
  tab.click("Build")
  tab.press_in("Piece 7’s shape", "space")
  for letter in ["r", "enter"] { tab.press(letter) }
  expect saved_design(tab).shapes[6] == :right and tab.is_visible("Run")
}
