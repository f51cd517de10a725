import test_tabs { css, open_tab, wait }
import ./helpers {
  arrive_with, go_to_level, listed, loop_cards, make_blank, news, open_listed, open_made,
  open_shelf, open_title, open_with, par_and_stars, plain_loop, saved_shelf, spot_at,
  stars_on_the_twelve, store_shelf, tree_dodging_loop, wind_to_the_end, with_trees,
}
import ./shelf { Shelf }

with test_tabs

test "a blank landscape gets its par from its maker's best loop, and keeps it" {
  set_time_limit(120s)
  tab = open_with("meadow", plain_loop)
  wind_to_the_end(tab)
  make_blank(tab)
  expect par_and_stars(tab) == ("no par", 0) and tab.count(loop_cards) == 0
  expect tab.is_disabled("Copy link")
  arrive_with(tab, tree_dodging_loop)
  expect par_and_stars(tab) == ("par 7", 3) and tab.is_enabled("Copy link")
  expect tab.is_visible("15 tiles on seven rails, with 7 cards. That’s par.")
  arrive_with(tab, plain_loop)
  tab.reload()
  expect tab.texts(open_title) == ["New landscape"] and par_and_stars(tab) == ("par 5", 3)
  expect tab.count(loop_cards) == 5 and tab.count(stars_on_the_twelve) == 3
  tab.click("Add Lay")
  expect tab.is_visible("Bring back your best loop (5 cards)")
  expect listed(tab) == ["New landscape, par 5"]
}

test "the twelve can still be reached by keyboard from a made landscape" {
  tab = open_made(blank, plain_loop)
  expect tab.count(css("[role=tab][aria-selected=true]")) == 0
  tab.press("tab")
  tab.press("enter")
  expect tab.texts(open_title) == ["Open Meadow"]
}

test "a copy of a made landscape has its design, but no loop, par or stars" {
  tab = open_made(with_trees(), tree_dodging_loop)
  wind_to_the_end(tab)
  tab.click("Workshop")
  tab.click("Copy “New landscape”")
  tab.click("Loop")
  expect par_and_stars(tab) == ("no par", 0) and tab.count(css(".ticket, .recall")) == 0
  expect saved_shelf(tab).landscapes.values()[1] == Kept { design: with_trees() }
  expect listed(tab) == ["New landscape, par 7", "New landscape, no par"]
  tab.click("Workshop")
  tab.click(css("li:first-child .listing"))
  expect par_and_stars(tab) == ("par 7", 3) and tab.count(loop_cards) == 7
}

test "an unsound landscape can't be run by any button or key" {
  var flooded = copy blank
  flooded.paint(spot_at(2, 8), :water)
  tab = open_made(flooded, plain_loop)
  expect ["Run", "Step", "Journey"].all(control => tab.is_disabled(control))
  for key in ["r", "s", "a"] { tab.press(key) }
  wait(1s)
  expect tab.value("Journey") == "0"
    and tab.texts(news) == [
      "This landscape can’t be run",
      "Piece 1 is on water. Each piece needs grass or a bridge to itself.",
    ]
}

test "deleting asks first, and a tab that has the landscape open lets it go" {
  tab = open_made(blank, plain_loop)
  other = open_tab("/")
  other.type("Journey", "9")
  tab.click("Workshop")
  tab.click("Delete New landscape")
  tab.click("Cancel")
  expect saved_shelf(tab).landscapes.size == 1
  tab.click("Delete New landscape")
  tab.click("Delete")
  expect tab.is_visible("You haven’t made any yet.") and saved_shelf(tab).landscapes.is_empty()
  expect other.is_visible("Another tab has deleted “New landscape”.")
  tab.click("Close")
  for either in [tab, other] { expect either.texts(open_title) == ["Open Meadow"] }
}

test "with thirty kept, another is refused with a notice" {
  var full = Shelf {}
  for number in 1..=30 { full.add("{number}", blank) }
  tab = open_shelf(full)
  tab.click("Workshop")
  tab.click(each("New blank landscape", "Copy “Open Meadow”"))
  expect tab.is_visible("There’s room for 30 landscapes. Delete one to make room for another.")
  expect saved_shelf(tab) == full
}

test "tabs that each make a landscape keep them all, even if they haven't heard of the others" {
  tab = open_made(blank, plain_loop)
  var newer = saved_shelf(tab)
  newer.add("theirs", with_trees())
  store_shelf(tab, newer, is_heard: each(true, false))
  make_blank(tab)
  expect saved_shelf(tab).landscapes.size == 3
}

test "the speed and the tool outlast a change of landscape, but the desk doesn't" {
  tab = open_tab("/")
  for press in ["10×", "Workshop", "New blank landscape", "Tree"] { tab.click(press) }
  go_to_level(tab, 2)
  expect tab.texts(open_title) == ["The Hedgerow"]
    and tab.attribute("10×", "aria-pressed") == "true"
  open_listed(tab, "New landscape")
  expect tab.attribute("Loop", "aria-pressed") == "true"
  tab.click("Build")
  expect tab.attribute("Tree", "aria-pressed") == "true"
  tab.reload()
  expect tab.attribute("1×", "aria-pressed") == "true"
}
