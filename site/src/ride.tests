import random
import test_tabs { BrowserTab, css, wait }
import ./helpers { loop_of, open_with, shown_loop, wind_to_the_end }

with test_tabs

data Marks { dots: Text?, tag: List<Text> }

fn marks(tab: BrowserTab, age: Str) -> Marks {
  route = css(".route{age}")
  dots = if tab.count(route) == 0 { none } else { tab.attribute(route, "d") }
  Marks { dots, tag: tab.texts(css(".stop{age} text")) }
}

test "the faded trail is the most that was seen of the last attempt, however it was wound" {
  set_time_limit(120s)
  var dice = random.new(1)
  tab = open_with("meadow", "Drive")
  tab.set_frame_rate(10)
  var furthest = 0, latest = Marks { dots: none, tag: [] }
  var previous = copy latest
  for _ in 0..120 {
    cards = shown_loop(tab)
    match dice.below(7) {
      0 => if cards.size == 1 { tab.click("Add Lay") } else { tab.press("ctrl+z") }
      1 => tab.press("w")
      2 => tab.press("a")
      3 => {
        tab.press("s")
        wait(1s)
      }
      4 => {
        tab.press("r")
        wait(3s)
      }
      5 => wind_to_the_end(tab)
      else => tab.type("Journey", "1")
    }

    if shown_loop(tab) != cards { (furthest, previous) = (0, copy latest) }
    at = tab.value("Journey").to_int() else panic("the slider has no number")
    if at > furthest { (furthest, latest) = (at, marks(tab, ":not(.old)")) }

    // Once the engine is under way, it's the loop before this one that's there to compare with.
    expect marks(tab, ".old") == if at == 0 { latest } else { Marks { ..previous, tag: [] } }
  }
}

test "the trail of a rewound journey stays when another tab's loop comes in" {
  tab = open_with("meadow", "Lift, Lift")
  wind_to_the_end(tab)
  tab.store(:local, "logbook", `{"loops": {"meadow": ["Lay"]}}`)
  tab.click("Rewind")
  expect shown_loop(tab) == loop_of("Lay") and marks(tab, ".old").tag == ["Card 2: Lift"]
}
