import json
import random
import test_tabs { BrowserTab, css, open_tab, wait }
import ./design { blank }
import ./helpers {
  go_to_level, loop_of, open_made, open_title, open_with, shown_loop, solution, stars_on_the_twelve,
  wind_to_the_end,
}
import ./logbook { Logbook }

with test_tabs

fn saved_loop(tab: BrowserTab) -> List<Card> {
  text = tab.stored(:local, "logbook") else panic("nothing is saved")
  labels = json.decode<Logbook>(text).loops.get("meadow") else panic("the loop isn't saved")
  labels.flat_map(label => loop_of(label))
}

type Deed = add_drive | add_lay | clear | undo | redo | wind_on | rewind | look_elsewhere | reload

fn act(tab: BrowserTab, deed: Deed) {
  match deed {
    :add_drive => if tab.is_enabled("Add Drive") { tab.click("Add Drive") }
    :add_lay => if tab.is_enabled("Add Lay") { tab.click("Add Lay") }
    :clear => if tab.is_enabled("Clear the loop") { tab.click("Clear the loop") }
    :undo => tab.press("ctrl+z")
    :redo => tab.press("ctrl+shift+z")
    :wind_on => if tab.is_enabled("Journey") { tab.type("Journey", "1") }
    :rewind => tab.press("w")
    :look_elsewhere => {
      go_to_level(tab, 4)
      go_to_level(tab, 1)
    }
    :reload => tab.reload()
  }
}

// Opening a tab is slow, so this takes one long walk in place of many short ones.
test "two tabs only ever save over a loop that the player could see" {
  set_time_limit(120s)
  var dice = random.new(1)
  tabs = [open_tab("/"), open_tab("/")]
  act(tabs[0], :add_drive)
  for _ in 0..100 {
    (tab, deed) = (tabs[dice.below(2)], Deed.all[dice.below(Deed.all.size)])
    (seen, kept) = (shown_loop(tab), saved_loop(tab))
    act(tab, deed)
    expect saved_loop(tab) == if seen == kept { shown_loop(tab) } else { kept }
    if seen == kept and deed == :add_drive and seen.size < 14 {
      expect saved_loop(tab) == seen + loop_of("Drive")
    }

    // Only a journey that's on the screen holds back the newest loop.
    for either in tabs {
      expect either.value("Journey") != "0" or shown_loop(either) == saved_loop(either)
    }

    if dice.below(2) == 0 { act(tab, :wind_on) }
  }
}

test "an edit to a loop that's out of date brings in the newer one, and says so" {
  notice = "Another tab had changed this loop. Here it is, without your last edit."
  tab = open_tab("/")
  tab.click("Add Drive")
  tab.type("Journey", "2")

  // A tab that the browser has put to sleep may not have heard of the change.
  tab.store(:local, "logbook", `{"loops": {"meadow": ["Lay"]}}`, is_heard: each(true, false))
  expect not tab.is_visible(notice)
  tab.click("Add Lift")
  expect shown_loop(tab) == loop_of("Lay") and tab.is_visible(notice) and tab.is_disabled("Undo")
  tab.click("Add Lift")
  expect saved_loop(tab) == loop_of("Lay, Lift")
}

test "a saved loop that opens with fewer cards than it has can still be edited" {
  tab = open_with("meadow", each("Lift, Flip, Drive", "Drive, ".repeat(14) + "Lift"))
  tab.click("Clear the loop")
  expect saved_loop(tab).is_empty()
}

test "the loop on the screen outlasts a logbook that's erased, broken or can't be written" {
  tab = open_tab("/")
  tab.click("Add Drive")
  match each(0..3) {
    0 => tab.store(:local, "logbook", none)
    1 => tab.store(:local, "logbook", "not a logbook")
    else => tab.set_storage_full(true)
  }

  for _ in 0..2 { tab.click("Add Lift") }
  tab.set_storage_full(false)
  tab.click("Add Lay")
  expect saved_loop(tab) == loop_of("Lift, Swing left, Lay, Drive, Lift, Lift, Lay")
}

data Marks { dots: Text?, tag: List<Text> }

fn marks(tab: BrowserTab, age: Str) -> Marks {
  route = css(".route{age}")
  dots = if tab.count(route) == 0 { none } else { tab.attribute(route, "d") }
  Marks { dots, tag: tab.texts(css(".stop{age} text")) }
}

test "the faded trail is the most that was seen of the last attempt, however it was wound" {
  set_time_limit(120s)
  var dice = random.new(1)
  tab = open_with("meadow", "Drive")
  tab.set_frame_rate(10)
  var furthest = 0, latest = Marks { dots: none, tag: [] }
  var previous = copy latest
  for _ in 0..120 {
    cards = shown_loop(tab)
    match dice.below(7) {
      0 => act(tab, if cards.size == 1 { :add_lay } else { :undo })
      1 => tab.press("w")
      2 => tab.press("a")
      3 => {
        tab.press("s")
        wait(1s)
      }
      4 => {
        tab.press("r")
        wait(3s)
      }
      5 => wind_to_the_end(tab)
      else => tab.type("Journey", "1")
    }

    if shown_loop(tab) != cards { (furthest, previous) = (0, copy latest) }
    at = tab.value("Journey").to_int() else panic("the slider has no number")
    if at > furthest { (furthest, latest) = (at, marks(tab, ":not(.old)")) }

    // Once the engine is under way, it's the loop before this one that's there to compare with.
    expect marks(tab, ".old") == if at == 0 { latest } else { Marks { ..previous, tag: [] } }
  }
}

test "the trail of a rewound journey stays when another tab's loop comes in" {
  tab = open_with("meadow", "Lift, Lift")
  wind_to_the_end(tab)
  tab.store(:local, "logbook", `{"loops": {"meadow": ["Lay"]}}`)
  tab.click("Rewind")
  expect shown_loop(tab) == loop_of("Lay") and marks(tab, ".old").tag == ["Card 2: Lift"]
}

const fresh_start = "Your saved progress couldn’t be read, so the game has started afresh."
const broken_logbook = `{"open":"ponds","loops":{},"best":{"meadow":5,"ponds":"x"}}`

fn open_saved(text: Str) -> BrowserTab {
  tab = open_tab("/")
  tab.store(:local, "logbook", text)
  tab.reload()
  tab
}

test "a logbook that can't be read is set aside, and the page says so until an edit" {
  tab = open_saved(broken_logbook)
  expect tab.texts(open_title) == ["Open Meadow"] and tab.count(css(".earned")) == 0
  expect tab.is_visible(fresh_start)
  tab.click("Add Drive")
  expect not tab.is_visible(fresh_start)
  expect tab.stored(:local, "logbook.unread") == broken_logbook
  tab.reload()
  expect not tab.is_visible(fresh_start) and shown_loop(tab).size == 4
}

test "whatever is wrong with the logbook, the notice stays until it's dismissed" {
  set_time_limit(120s)
  text = each("", "not a logbook", "[]", `{"loops":{"meadow":["Li`, `{"best_loops":{"meadow":5}}`)
  tab = open_saved(text)
  expect tab.is_visible(fresh_start)

  // None of these is an edit, though some of them save.
  wind_to_the_end(tab)
  tab.press("ctrl+z")
  act(tab, :look_elsewhere)
  wait(1m)
  expect tab.is_visible(fresh_start)
  tab.click("Dismiss")
  expect not tab.is_visible(fresh_start) and tab.stored(:local, "logbook.unread") == text
}

test "dismissing the notice, or any edit, ends it for good and keeps the old text" {
  tab = open_saved(broken_logbook)
  tab.reload()
  expect tab.is_visible(fresh_start)
  tab.click(each("Dismiss", "Add Lay", "Remove card 1", "Clear the loop"))
  expect not tab.is_visible(fresh_start)
  tab.reload()
  expect not tab.is_visible(fresh_start) and tab.stored(:local, "logbook.unread") == broken_logbook
}

test "a page that's open when the logbook is damaged loses nothing, and so has no notice" {
  tab = open_with("meadow", solution("meadow"))
  wind_to_the_end(tab)
  tab.store(:local, "logbook", broken_logbook, is_heard: each(true, false))
  expect not tab.is_visible(fresh_start) and tab.count(stars_on_the_twelve) == 3
  tab.click("Add Lay")
  tab.reload()
  expect not tab.is_visible(fresh_start) and tab.count(stars_on_the_twelve) == 3
  expect tab.is_visible("Bring back your best loop (5 cards)")
  expect tab.stored(:local, "logbook.unread") == broken_logbook
}

test "a first visit gets no notice, and nor does a logbook that can be read" {
  tab = open_tab("/")
  expect not tab.is_visible(fresh_start)
  tab.store(:local, "logbook", each("\{}", `{"open":"ponds","loops":{},"best":{"meadow":5}}`))
  tab.reload()
  expect not tab.is_visible(fresh_start)
}

test "made landscapes outlast a logbook that can't be read, and editing one ends the notice" {
  tab = open_made(blank, solution("meadow"))
  wind_to_the_end(tab)
  tab.store(:local, "logbook", broken_logbook)
  tab.reload()
  tab.click("Workshop")
  tab.click(css(".listing"))
  tab.click("Build")
  expect tab.is_visible(fresh_start) and tab.count(css(".brief .earned")) == 3
  tab.click("Swap")
  expect not tab.is_visible(fresh_start)
}
