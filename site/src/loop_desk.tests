import random
import test_tabs { BrowserTab, open_tab }
import ./helpers { go_to_level, loop_of, saved_meadow_loop, shown_loop }

with test_tabs

type Deed = add_drive | add_lay | clear | undo | redo | wind_on | rewind | look_elsewhere | reload

fn act(tab: BrowserTab, deed: Deed) {
  match deed {
    :add_drive => if tab.is_enabled("Add Drive") { tab.click("Add Drive") }
    :add_lay => if tab.is_enabled("Add Lay") { tab.click("Add Lay") }
    :clear => if tab.is_enabled("Clear the loop") { tab.click("Clear the loop") }
    :undo => tab.press("ctrl+z")
    :redo => tab.press("ctrl+shift+z")
    :wind_on => if tab.is_enabled("Journey") { tab.type("Journey", "1") }
    :rewind => tab.press("w")
    :look_elsewhere => {
      go_to_level(tab, 4)
      go_to_level(tab, 1)
    }
    :reload => tab.reload()
  }
}

// Opening a tab is slow, so this takes one long walk in place of many short ones.
test "two tabs only ever save over a loop that the player could see" {
  set_time_limit(120s)
  var dice = random.new(1)
  tabs = [open_tab("/"), open_tab("/")]
  act(tabs[0], :add_drive)
  for _ in 0..100 {
    (tab, deed) = (tabs[dice.below(2)], Deed.all[dice.below(Deed.all.size)])
    (seen, kept) = (shown_loop(tab), saved_meadow_loop(tab))
    act(tab, deed)
    expect saved_meadow_loop(tab) == if seen == kept { shown_loop(tab) } else { kept }
    if seen == kept and deed == :add_drive and seen.size < 14 {
      expect saved_meadow_loop(tab) == seen + loop_of("Drive")
    }

    // Only a journey that's on the screen holds back the newest loop.
    for either in tabs {
      expect either.value("Journey") != "0" or shown_loop(either) == saved_meadow_loop(either)
    }

    if dice.below(2) == 0 { act(tab, :wind_on) }
  }
}

test "an edit to a loop that's out of date brings in the newer one, and says so" {
  notice = "Another tab had changed this loop. Here it is, without your last edit."
  tab = open_tab("/")
  tab.click("Add Drive")
  tab.type("Journey", "2")

  // A tab that the browser has put to sleep may not have heard of the change.
  tab.store(:local, "logbook", `{"loops": {"meadow": ["Lay"]}}`, is_heard: each(true, false))
  expect not tab.is_visible(notice)
  tab.click("Add Lift")
  expect shown_loop(tab) == loop_of("Lay") and tab.is_visible(notice) and tab.is_disabled("Undo")
  tab.click("Add Lift")
  expect saved_meadow_loop(tab) == loop_of("Lay, Lift")
}
