import random
import test_tabs { BrowserTab, css, open_tab, wait }
import ./helpers { go_to_level, loop_of, open_with, saved_meadow_loop, shown_loop, wind_to_the_end }

with test_tabs

type Deed = add_drive | add_lay | clear | undo | redo | wind_on | rewind | look_elsewhere | reload

fn act(tab: BrowserTab, deed: Deed) {
  match deed {
    :add_drive => if tab.is_enabled("Add Drive") { tab.click("Add Drive") }
    :add_lay => if tab.is_enabled("Add Lay") { tab.click("Add Lay") }
    :clear => if tab.is_enabled("Clear the loop") { tab.click("Clear the loop") }
    :undo => tab.press("ctrl+z")
    :redo => tab.press("ctrl+shift+z")
    :wind_on => if tab.is_enabled("Journey") { tab.type("Journey", "1") }
    :rewind => tab.press("w")
    :look_elsewhere => {
      go_to_level(tab, 4)
      go_to_level(tab, 1)
    }
    :reload => tab.reload()
  }
}

// Opening a tab is slow, so this takes one long walk in place of many short ones.
test "two tabs only ever save over a loop that the player could see" {
  set_time_limit(120s)
  var dice = random.new(1)
  tabs = [open_tab("/"), open_tab("/")]
  act(tabs[0], :add_drive)
  for _ in 0..100 {
    (tab, deed) = (tabs[dice.below(2)], Deed.all[dice.below(Deed.all.size)])
    (seen, kept) = (shown_loop(tab), saved_meadow_loop(tab))
    act(tab, deed)
    expect saved_meadow_loop(tab) == if seen == kept { shown_loop(tab) } else { kept }
    if seen == kept and deed == :add_drive and seen.size < 14 {
      expect saved_meadow_loop(tab) == seen + loop_of("Drive")
    }

    // Only a journey that's on the screen holds back the newest loop.
    for either in tabs {
      expect either.value("Journey") != "0" or shown_loop(either) == saved_meadow_loop(either)
    }

    if dice.below(2) == 0 { act(tab, :wind_on) }
  }
}

test "an edit to a loop that's out of date brings in the newer one, and says so" {
  notice = "Another tab had changed this loop. Here it is, without your last edit."
  tab = open_tab("/")
  tab.click("Add Drive")
  tab.type("Journey", "2")

  // A tab that the browser has put to sleep may not have heard of the change.
  tab.store(:local, "logbook", `{"loops": {"meadow": ["Lay"]}}`, is_heard: each(true, false))
  expect not tab.is_visible(notice)
  tab.click("Add Lift")
  expect shown_loop(tab) == loop_of("Lay") and tab.is_visible(notice) and tab.is_disabled("Undo")
  tab.click("Add Lift")
  expect saved_meadow_loop(tab) == loop_of("Lay, Lift")
}

data Marks { dots: Text?, tag: List<Text> }

fn marks(tab: BrowserTab, age: Str) -> Marks {
  route = css(".route{age}")
  dots = if tab.count(route) == 0 { none } else { tab.attribute(route, "d") }
  Marks { dots, tag: tab.texts(css(".stop{age} text")) }
}

test "the faded trail is the most that was seen of the last attempt, however it was wound" {
  set_time_limit(120s)
  var dice = random.new(1)
  tab = open_with("meadow", "Drive")
  tab.set_frame_rate(10)
  var furthest = 0, latest = Marks { dots: none, tag: [] }
  var previous = copy latest
  for _ in 0..120 {
    cards = shown_loop(tab)
    match dice.below(7) {
      0 => act(tab, if cards.size == 1 { :add_lay } else { :undo })
      1 => tab.press("w")
      2 => tab.press("a")
      3 => {
        tab.press("s")
        wait(1s)
      }
      4 => {
        tab.press("r")
        wait(3s)
      }
      5 => wind_to_the_end(tab)
      else => tab.type("Journey", "1")
    }

    if shown_loop(tab) != cards { (furthest, previous) = (0, copy latest) }
    at = tab.value("Journey").to_int() else panic("the slider has no number")
    if at > furthest { (furthest, latest) = (at, marks(tab, ":not(.old)")) }

    // Once the engine is under way, it's the loop before this one that's there to compare with.
    expect marks(tab, ".old") == if at == 0 { latest } else { Marks { ..previous, tag: [] } }
  }
}

test "the trail of a rewound journey stays when another tab's loop comes in" {
  tab = open_with("meadow", "Lift, Lift")
  wind_to_the_end(tab)
  tab.store(:local, "logbook", `{"loops": {"meadow": ["Lay"]}}`)
  tab.click("Rewind")
  expect shown_loop(tab) == loop_of("Lay") and marks(tab, ".old").tag == ["Card 2: Lift"]
}
