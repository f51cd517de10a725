import test_tabs { BrowserTab, css, open_tab, wait }
import ./helpers {
  best_loop_offer, card_names, go_to_level, lake_loop, loop_of, mirrored_lake_loop,
  open_levels_stars, open_title, open_with, padded_lake_loop, run_to_the_end, shown_loop,
  wind_to_the_end, write_loop,
}

with test_tabs

test "cards are added at the end, removed and renumbered" {
  tab = open_tab("/")
  tab.click("Add Drive")
  tab.click("Add Drive")
  tab.click("Remove card 2")
  expect tab.texts(card_names) == ["Lift", "Lay", "Drive", "Drive"]
  expect tab.texts(css(".position")) == ["1", "2", "3", "4"]
  expect tab.is_visible("4 cards · par 5")
}

test "a card is dragged to a new place, and is played there" {
  tab = open_tab("/")
  tab.click("Add Drive")
  tab.drag(css(".ticket b", text: "Drive"), css(".ticket b", text: "Lift"))
  wait(1s)
  expect tab.texts(card_names) == ["Drive", "Lift", "Swing left", "Lay"]
  tab.click("Step")
  wait(1s)
  expect tab.texts(css("[aria-current=step] b")) == ["Drive"]
}

test "an empty loop can't be run, and clearing can be undone and redone" {
  tab = open_tab("/")
  tab.click("Clear the loop")
  expect tab.is_visible("The loop is empty. Pick a card below to start it.")
  expect tab.is_disabled("Run") and tab.is_disabled("Step")
  tab.click("Undo")
  expect tab.texts(card_names) == ["Lift", "Swing left", "Lay"] and tab.is_disabled("Undo")
  tab.click("Redo")
  expect tab.count(card_names) == 0
}

test "a full loop takes no more cards" {
  tab = open_tab("/")
  for _ in 3..14 { tab.click("Add Drive") }
  expect tab.is_disabled("Add Lift") and tab.is_visible("A loop holds 14 cards at most.")
  tab.click("Remove card 14")
  expect not tab.is_disabled("Add Lift")
}

test "an edit during a run sends the engine back to the start" {
  tab = open_tab("/")
  tab.click("Add Drive")
  tab.click("Run")
  wait(1s)
  expect tab.texts(css("[aria-current=step] b")) == ["Lay"]
  tab.click(each("Remove card 1", "Add Lay", "Undo", "Clear the loop"))
  wait(1s)
  expect tab.value("Journey") == "0" and tab.count(css("[aria-current=step]")) == 0
  expect tab.texts(css(".on-ground")) == ["1", "2", "3", "4", "5", "6", "7"]
}

test "a redo sends the engine back to the start too, and is saved" {
  tab = open_tab("/")
  tab.click("Add Drive")
  tab.click("Undo")
  tab.type("Journey", "2")
  tab.click("Redo")
  expect tab.value("Journey") == "0"
  tab.reload()
  expect tab.texts(card_names) == ["Lift", "Swing left", "Lay", "Drive"]
}

test "picking the landscape or the condition that's already picked changes nothing" {
  tab = open_tab("/")
  go_to_level(tab, 5)
  tab.type("Journey", "2")
  go_to_level(tab, 5)
  tab.type("When to play card 1", "always")
  tab.fire_event("When to play card 1", "change")
  expect tab.value("Journey") == "2" and tab.is_disabled("Undo")
}

const six_cards = "Bring back your best loop (6 cards)"
const seven_cards = "Bring back your best loop (7 cards)"

fn open_horseshoe() -> BrowserTab {
  tab = open_tab("/")
  go_to_level(tab, 5)
  tab
}

test "a loop is kept once it has arrived, and bringing it back is one edit" {
  set_time_limit(120s)
  shorter = "Lift, Swing left, Lay, Swing left, Drive"
  tab = open_horseshoe()
  write_loop(tab, lake_loop)
  wind_to_the_last_step(tab)
  tab.click("Remove card 2")
  expect tab.count(best_loop_offer) == 0
  tab.click("Undo")
  run_to_the_end(tab)
  expect tab.is_visible("Next landscape") and tab.count(best_loop_offer) == 0
  tab.click("Remove card 2")
  run_to_the_end(tab)
  expect tab.is_visible("Stranded on lap 6, card 3")

  tab.reload()
  tab.type("Journey", "3")
  tab.click(six_cards)
  expect shown_loop(tab) == loop_of(lake_loop)
    and tab.value("Journey") == "0"
    and tab.count(best_loop_offer) == 0
  tab.click("Undo")
  expect shown_loop(tab) == loop_of(shorter)
    and tab.is_disabled("Undo")
    and tab.is_visible(six_cards)
  tab.click("Redo")
  tab.reload()
  expect shown_loop(tab) == loop_of(lake_loop)
}

fn wind_to_the_last_step(tab: BrowserTab) {
  steps = tab.attribute("Journey", "max")?.to_int() else panic("the slider has no end")
  tab.type("Journey", "{steps - 1}")
}

test "only a shorter crossing replaces the best loop" {
  set_time_limit(120s)
  tab = open_horseshoe()
  for (cards, is_best) in [
    (padded_lake_loop, true),
    (lake_loop, true),
    (mirrored_lake_loop, false),
    (padded_lake_loop, false),
  ] {
    write_loop(tab, cards)
    wind_to_the_end(tab)
    expect tab.is_visible("Next landscape") and (tab.count(best_loop_offer) == 0) == is_best
  }

  tab.click("Clear the loop")
  go_to_level(tab, 1)
  expect tab.texts(open_title) == ["Open Meadow"] and tab.count(best_loop_offer) == 0
  go_to_level(tab, 5)
  tab.click(six_cards)
  expect shown_loop(tab) == loop_of(lake_loop)
  expect open_levels_stars(tab) == "3 of 3 stars"
}

test "the best loop is offered when only a condition differs" {
  tab = open_with("horseshoe", lake_loop)
  wind_to_the_end(tab)
  tab.type("When to play card 2", "always")
  tab.click(six_cards)
  expect tab.value("When to play card 2") == "if left curve"
}

test "an older logbook keeps its record, and takes the next arrival as its best loop" {
  tab = open_tab("/")
  tab.store(
    :local,
    "logbook",
    """
      \{"open": "horseshoe", "best": \{"horseshoe": 6}, "loops": \{"horseshoe": [
        "Lift", "Flip if left curve", "Swing left", "Lay", "Swing left", "Drive", "Flip if straight"
      ]}}
      """,
  )
  tab.reload()
  expect shown_loop(tab) == loop_of(padded_lake_loop) and tab.count(best_loop_offer) == 0
  expect open_levels_stars(tab) == "3 of 3 stars"
  wind_to_the_end(tab)
  tab.click("Clear the loop")
  expect tab.texts(best_loop_offer) == [seven_cards]
  expect open_levels_stars(tab) == "3 of 3 stars"
}

test "a longer loop that arrives later in another tab doesn't replace the best" {
  set_time_limit(120s)
  first = open_horseshoe()
  write_loop(first, padded_lake_loop)
  first.type("Journey", "20")
  second = open_tab("/")
  second.click("Remove card 7")
  wind_to_the_end(second)
  run_to_the_end(first)
  expect shown_loop(first) == loop_of(padded_lake_loop) and first.is_visible("Next landscape")

  tab = each(first, second)
  tab.reload()
  tab.click("Clear the loop")
  tab.click(six_cards)
  expect shown_loop(tab) == loop_of(lake_loop)
}

test "an arrival is judged against a best loop that this tab hasn't heard of" {
  other = open_with("horseshoe", lake_loop)
  wind_to_the_end(other)
  newer = other.stored(:local, "logbook")
  other.close()
  tab = open_with("horseshoe", padded_lake_loop)
  tab.store(:local, "logbook", newer, is_heard: false)
  wind_to_the_end(tab)
  expect shown_loop(tab) == loop_of(padded_lake_loop) and tab.texts(best_loop_offer) == [six_cards]
}

test "bringing back the best loop doesn't erase another tab's change" {
  first = open_with("horseshoe", lake_loop)
  wind_to_the_end(first)
  first.click("Remove card 2")
  first.type("Journey", "2")
  second = open_tab("/")
  second.click("Add Lay")
  first.click(six_cards)
  expect first.is_visible("Another tab had changed this loop. Here it is, without your last edit.")
  second.reload()
  for tab in [first, second] {
    expect shown_loop(tab) == loop_of("Lift, Swing left, Lay, Swing left, Drive, Lay")
  }
}
