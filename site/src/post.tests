import test_tabs { css, open_tab, wait }
import ./design { Design, blank }
import ./helpers {
  all_saved, arrive_with, copied_link, go_to_level, link_to, listed, loop_cards, loop_of,
  make_blank, open_made, open_shelf, open_title, par_and_stars, plain_loop, saved_shelf, spot_at,
  store_shelf, tree_dodging_loop, with_trees,
}
import ./shelf { Shelf }

with test_tabs

test "a friend gets the landscape and its par, and each new par is a new landscape" {
  set_time_limit(120s)
  title = "<b>Åsa & 山</b> #1?"
  maker = open_tab("/")
  make_blank(maker)
  maker.click("Build")
  maker.type("Title", title)
  maker.click("Loop")
  arrive_with(maker, tree_dodging_loop)
  first_link = copied_link(maker)

  friend = open_tab(first_link, browser: "friend")
  expect friend.texts(open_title) == [title] and par_and_stars(friend) == ("par 7", 0)
  expect friend.count(css(".ticket, .recall")) == 0 and friend.address() == "/"
  expect maker.is_visible("Build") and not friend.is_visible("Build")
  arrive_with(friend, plain_loop)
  expect friend.is_visible("15 tiles on seven rails, with 5 cards. That beats par!")
  expect par_and_stars(friend) == ("par 7", 3) and copied_link(friend) == first_link

  go_to_level(friend, 2)
  friend.visit(first_link)
  expect par_and_stars(friend) == ("par 7", 3) and friend.count(loop_cards) == 5
  expect listed(friend) == ["{title}, par 7"]

  arrive_with(maker, plain_loop)
  friend.visit(copied_link(maker))
  expect par_and_stars(friend) == ("par 5", 0)
  expect listed(friend) == ["{title}, par 7", "{title}, par 5"]
  friend.click("Workshop")
  friend.click(css("[aria-label=Received] li:last-child .icon"))
  friend.click("Delete")
  friend.reload()
  expect listed(friend) == ["{title}, par 7"]
  friend.click("Workshop")
  expect friend.count(css("[aria-label=Received] .earned")) == 3
}

test "a link that's damaged or untrue is refused, and nothing saved changes" {
  set_time_limit(120s)
  good = link_to(Design { ..blank, title: "<b>Åsa & 山</b> #1?" }, tree_dodging_loop)
  var flooded = copy blank
  flooded.paint(spot_at(2, 8), :water)
  damaged = "That link is damaged or incomplete, so no landscape was added."
  untrue = "That link’s landscape is unsound, or can’t be crossed at its par, so it wasn’t added."
  tab = if each(false, true) { open_made(blank, plain_loop) } else { open_tab("/") }
  (before, title) = (all_saved(tab), tab.texts(open_title))
  for (address, notice) in [
    (Text(good[..good.size - 10]), damaged),
    ("/#%E5%zz", damaged),
    (link_to(with_trees(), plain_loop), untrue),
    (link_to(flooded, plain_loop), untrue),
  ] {
    tab.visit(address)
    wait(1m)
    expect tab.is_visible(notice) and all_saved(tab) == before and tab.texts(open_title) == title
    tab.click("Dismiss")
  }
}

test "with thirty kept, a new link is refused, but one that's already received still opens" {
  var full = Shelf {}
  for number in 1..=29 { full.add("{number}", blank) }
  _ = full.receive("30", Parcel { design: blank, cards: loop_of(tree_dodging_loop) })
  tab = open_shelf(full)
  before = all_saved(tab)
  tab.visit(link_to(blank, plain_loop))
  expect tab.is_visible("There’s room for 30 landscapes. Delete one to make room for another.")
  expect all_saved(tab) == before
  tab.visit(link_to(blank, tree_dodging_loop))
  expect par_and_stars(tab) == ("par 7", 0) and saved_shelf(tab) == full
}

test "a copy of a received landscape can be changed, and has neither its par nor its loop" {
  tab = open_tab(link_to(with_trees(), tree_dodging_loop))
  tab.click("Workshop")
  tab.click("Copy “New landscape”")
  tab.type("Title", "Mine")
  expect tab.is_disabled("Copy link") and listed(tab) == ["Mine, no par", "New landscape, par 7"]
  expect saved_shelf(tab).landscapes.values()[1].senders_loop is none
}

test "a link that's opened while building, or in a run, starts afresh on its own landscape" {
  tab = open_made(blank, plain_loop)
  tab.click("Build")
  tab.click("Swap")
  tab.click("Run")
  wait(1s)
  tab.visit(link_to(with_trees(), tree_dodging_loop))
  tab.press("ctrl+z")
  expect tab.is_visible("Ready to leave") and tab.count(css(".easel, .workbench")) == 0
  expect par_and_stars(tab) == ("par 7", 0) and tab.count(css(".tree")) == 2
}

test "a link opens a landscape that another tab has received, even unheard" {
  tab = open_made(blank, plain_loop)
  var newer = saved_shelf(tab)
  _ = newer.receive("theirs", Parcel { design: with_trees(), cards: loop_of(tree_dodging_loop) })
  store_shelf(tab, newer, is_heard: false)
  tab.visit(link_to(with_trees(), tree_dodging_loop))
  expect par_and_stars(tab) == ("par 7", 0) and saved_shelf(tab) == newer
}
