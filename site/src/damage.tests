// Saved text that's damaged or can't be written, first the workshop's and then the logbook's.
import json
import random
import test_tabs { BrowserTab, css, open_tab, wait }
import ./design { Design, blank }
import ./helpers {
  all_saved, bundled, card_names, copied_link, delete_listed, go_to_level, link_to, listed,
  loop_cards, loop_of, make_blank, make_crossed, make_titled, open_listed, open_made, open_shelf,
  open_title, open_with, par_and_stars, plain_loop, saved_meadow_loop, shown_loop, solution,
  stars_on_the_twelve, use_tool_at, wind_to_the_end, write_loop,
}
import ./level { par_label }
import ./shelf { Kept, Shelf }

with test_tabs

const notice = css(".alert p")
const fresh_start = "Your saved progress couldn’t be read, so the game has started afresh."
const one_landscape_lost = "In your workshop, 1 landscape couldn’t be read."
const whole_shelf_lost = "Your workshop’s landscapes couldn’t be read."

fn crossed(title: Str) -> Kept {
  Kept { design: Design { ..blank, title }, cards: loop_of(plain_loop), best: loop_of(plain_loop) }
}

// These ids sort before any that the page gives out, as those of earlier landscapes do.
fn shelf_of(titles: [Text]) -> Shelf {
  Shelf { landscapes: Map.of(titles, title => ("0-{title}", crossed(title))) }
}

// Earlier builds saved all the landscapes under one key.
type Saver = earlier_build | this_build

fn open_saved_by(saver: Saver, titles: [Text]) -> BrowserTab {
  if saver == :this_build { return open_shelf(shelf_of(titles)) }
  tab = open_tab("/")
  tab.store(:local, "shelf", bundled(shelf_of(titles)))
  tab.reload()
  tab
}

// This looks under every key, so it holds however the landscapes are laid out in the browser.
fn is_in_browser(tab: BrowserTab, text: Str) -> Bool {
  all_saved(tab).any((_, saved) => saved.contains(text))
}

fn replace_saved(tab: BrowserTab, from: Str, to: Str, is_heard: Bool = true) {
  expect is_in_browser(tab, from)
  for name, saved in all_saved(tab) {
    if saved.contains(from) {
      tab.store(:local, name, saved.replace(from, to), is_heard: is_heard)
    }
  }
}

// Has a landscape offer a card that this build doesn't know, and returns its text.
fn offer_hoist(tab: BrowserTab, title: Str) -> Text {
  sound = json.encode(crossed(title))
  damaged = sound.replace(`"flip"`, `"hoist"`)
  replace_saved(tab, sound, damaged)
  damaged
}

test "a landscape that can't be read costs no other, and its text outlasts later damage" {
  set_time_limit(120s)
  tab = open_tab("/")
  if each(false, true) {
    tab.store(:local, "shelf", bundled(shelf_of(["One", "Two"])))
  } else {
    for title in ["One", "Two"] { make_crossed(tab, title) }
  }

  open_listed(tab, "One")
  address = copied_link(tab)
  open_listed(tab, "Two")
  two = offer_hoist(tab, "Two")
  tab.reload()
  expect listed(tab) == ["One, par 5"]
  expect tab.texts(notice) == [one_landscape_lost]
  tab.click("Dismiss")
  open_listed(tab, "One")
  expect par_and_stars(tab) == ("par 5", 3) and tab.count(loop_cards) == 5
  expect copied_link(tab) == address
  tab.click("Build")
  use_tool_at(tab, "Tree", 3, 3)
  tab.reload()
  expect tab.count(notice) == 0 and tab.count(css(".tree")) == 1 and is_in_browser(tab, two)

  make_crossed(tab, "Three")
  three = offer_hoist(tab, "Three")
  tab.reload()
  expect tab.texts(notice) == [one_landscape_lost]
  tab.click("Dismiss")
  expect listed(tab) == ["One, par 5"] and is_in_browser(tab, two) and is_in_browser(tab, three)
}

test "a shelf or a logbook that can't be read doesn't take the place of an earlier one" {
  name = each("shelf", "logbook")
  texts = ["the first damage", "the second damage", "the third damage"]
  tab = open_tab("/")
  for text in texts {
    tab.store(:local, name, text)
    tab.reload()
    tab.click("Dismiss")
  }

  for text in texts { expect is_in_browser(tab, text) }
}

test "each new damage to the shelf or the logbook is copied to the next key, and only once" {
  set_time_limit(120s)
  name = each("shelf", "logbook")
  tab = open_tab("/")
  for text in ["first", "second", "third"] {
    tab.store(:local, name, text)
    tab.reload()
    tab.click("Dismiss")
  }

  // The shelf's text stays where it is, so a dismissal has to last. A save replaces the logbook's.
  tab.store(:local, name, "first")
  tab.reload()
  expect tab.texts(notice) == if name == "shelf" { [] } else { [fresh_start] }
  tab.click("Add Drive")
  copies = all_saved(tab).map((key, text) => "{key}: {text}")
  expect copies.filter(it => it.starts_with("{name}."))
    == ["{name}.unread: first", "{name}.unread.2: second", "{name}.unread.3: third"]
}

test "however often the logbook is damaged under an open tab, no text is lost or copied twice" {
  tab = open_tab("/")
  tab.store(:local, "logbook.earlier", "what an earlier build set aside")
  texts = List.filled_by(14, i => "damage {i}")
  for i, text in texts {
    tab.store(:local, "logbook", text, is_heard: i % 2 == 0)
    tab.click(if i % 2 == 0 { "Add Drive" } else { "Undo" })
  }

  copies = all_saved(tab).filter((key, _) => key != "logbook").values()
  expect copies.sorted() == texts.sorted() + ["what an earlier build set aside"]
}

// Each of these leaves the text around the landscape as it was.
table Flaw  | sound: Str      | damaged: Str {
  card      | `"flip"`        | `"hoist"`
  condition | `"dead_end"`    | `"uphill"`
  ground    | `"chart":[0`    | `"chart":[9`
  limit     | `"column":19`   | `"column":99`
  kind      | `"engine_at":3` | `"engine_at":null`
  missing   | `"shapes"`      | `"forms"`
  repeat    | `"engine_at":3` | `"engine_at":3,"engine_at":3`
}

type Deed = spoil | cut_short | dismiss | rewrite | make | receive | delete

// Opening a tab is slow, so this takes a few long walks in place of many short ones.
test "whatever is damaged or saved, what can be read is listed, and what can't is never lost" {
  set_time_limit(5m)
  var dice = random.new(each(1, 2, 3))
  first = shelf_of(["A", "B", "C", "D", "E", "F"])
  var readable = first.landscapes.values(), unread = List<Text>()
  tab = open_tab("/")
  tab.store(:local, "shelf", bundled(first))
  tab.reload()
  for turn in 0..25 {
    deed = if readable.is_empty() { Deed.make } else { Deed.all[dice.below(Deed.all.size)] }
    at = dice.below(max(readable.size, 1))
    fresh = Design { ..blank, title: "No. {turn}." }
    match deed {
      :spoil => {
        (sound, flaw) = (json.encode(readable.remove(at)), Flaw.all[dice.below(Flaw.all.size)])
        damaged = sound.replace(flaw.sound, flaw.damaged)
        replace_saved(tab, sound, damaged)
        unread.push(damaged)
      }
      // This takes every landscape that shares the text.
      :cut_short => {
        sound = json.encode(readable[at])
        whole =
          all_saved(tab).values().first_where(it => it.contains(sound)) else panic("it's gone")
        damaged = Text(whole[..whole.size - 9])
        replace_saved(tab, whole, damaged)
        readable.retain(kept => not whole.contains(json.encode(kept)))
        unread.push(damaged)
      }
      :dismiss => if tab.count(notice) > 0 { tab.click("Dismiss") }
      :rewrite => {
        open_listed(tab, readable[at].design.title)
        write_loop(tab, "Drive")
        readable[at].cards = loop_of("Drive")
      }
      :make => {
        make_titled(tab, fresh.title)
        readable.push(Kept { design: fresh })
      }
      :receive => {
        tab.visit(link_to(fresh, plain_loop))
        readable.push(Kept { design: fresh, senders_loop: loop_of(plain_loop) })
      }
      :delete => delete_listed(tab, readable.remove(at).design.title)
    }

    had_notice = tab.count(notice) > 0
    tab.reload()
    expect (tab.count(notice) > 0) == (had_notice or deed is :spoil | :cut_short)
    expect listed(tab) == readable
      .sorted_by(kept => kept.is_received())
      .map(kept => "{kept.design.title}, {par_label(kept.par())}")
    saved = all_saved(tab).values()
    for text in unread + readable.map(kept => json.encode(kept)) {
      expect saved.any(it => it.contains(text))
    }
  }
}

test "the notice counts the landscapes, and stays until it's dismissed" {
  tab = open_saved_by(each(Saver.all), ["One", "Two", "Three"])
  for title in ["One", "Three"] { _ = offer_hoist(tab, title) }
  tab.reload()
  make_blank(tab)
  tab.reload()
  expect tab.texts(notice) == ["In your workshop, 2 landscapes couldn’t be read."]
  tab.click("Dismiss")
  expect tab.count(notice) == 0

  // A build that knows the card finds them where they were.
  replace_saved(tab, `"hoist"`, `"flip"`)
  expect listed(tab).size == 4
}

test "a tab that's open when its landscape is damaged goes on, and keeps what it saves over" {
  set_time_limit(120s)
  tab = open_saved_by(each(Saver.all), ["One", "Two"])
  open_listed(tab, "One")
  sound = json.encode(crossed("One"))
  damaged = each(
    sound.replace(`"flip"`, `"hoist"`),
    sound.replace(`"engine_at"`, `"weather":"snow","engine_at"`),
    Text(sound[..99]),
  )
  replace_saved(tab, sound, damaged, is_heard: each(true, false))
  tab.click("Add Lay")
  tab.reload()
  expect tab.count(notice) == 0 and tab.count(loop_cards) == 6
  expect listed(tab) == ["One, par 5", "Two, par 5"] and is_in_browser(tab, damaged)
}

test "with no room in the browser, the workshop goes on, says so, and saves once there's room" {
  warning = "Your workshop’s changes couldn’t be saved on this device."
  tab = open_saved_by(each(Saver.all), ["One", "Two"])
  two = offer_hoist(tab, "Two")
  tab.set_storage_full(true)
  tab.reload()
  tab.click("Dismiss")
  expect tab.count(notice) == 0 and not tab.is_visible(warning)
  make_blank(tab)
  tab.click("Add Lay")
  expect tab.is_visible(warning) and listed(tab) == ["One, par 5", "New landscape, no par"]
  tab.set_storage_full(false)
  open_listed(tab, "One")
  tab.click("Add Lay")
  wait(1s)
  expect not tab.is_visible(warning)
  tab.reload()
  expect listed(tab) == ["One, par 5", "New landscape, no par"] and is_in_browser(tab, two)
}

test "a shelf that can't be read is set aside with a notice, and costs the twelve nothing" {
  tab = open_with("meadow", plain_loop)
  wind_to_the_end(tab)
  tab.store(:local, "shelf", "not a shelf")
  tab.reload()
  expect tab.is_visible(whole_shelf_lost) and tab.count(stars_on_the_twelve) == 3
  tab.click("Dismiss")
  tab.reload()
  expect not tab.is_visible(whole_shelf_lost)
    and tab.stored(:local, "shelf.unread") == "not a shelf"
}

const broken_logbook = `{"open":"ponds","loops":{},"best":{"meadow":5,"ponds":"x"}}`

fn open_with_logbook_text(text: Str) -> BrowserTab {
  tab = open_tab("/")
  tab.store(:local, "logbook", text)
  tab.reload()
  tab
}

test "a logbook that can't be read is set aside, and the page says so until an edit" {
  tab = open_with_logbook_text(broken_logbook)
  expect tab.texts(open_title) == ["Open Meadow"] and tab.count(css(".earned")) == 0
  expect tab.is_visible(fresh_start)
  tab.click("Add Drive")
  expect not tab.is_visible(fresh_start)
  expect tab.stored(:local, "logbook.unread") == broken_logbook
  tab.reload()
  expect not tab.is_visible(fresh_start) and shown_loop(tab).size == 4
}

test "whatever is wrong with the logbook, the notice stays until it's dismissed" {
  set_time_limit(120s)
  text = each("", "not a logbook", "[]", `{"loops":{"meadow":["Li`, `{"best_loops":{"meadow":5}}`)
  tab = open_with_logbook_text(text)
  expect tab.is_visible(fresh_start)

  // None of these is an edit, though some of them save.
  wind_to_the_end(tab)
  tab.press("ctrl+z")
  for number in [4, 1] { go_to_level(tab, number) }
  wait(1m)
  expect tab.is_visible(fresh_start)
  tab.click("Dismiss")
  expect not tab.is_visible(fresh_start) and tab.stored(:local, "logbook.unread") == text
}

test "dismissing the notice, or any edit, ends it for good and keeps the old text" {
  tab = open_with_logbook_text(broken_logbook)
  tab.reload()
  expect tab.is_visible(fresh_start)
  tab.click(each("Dismiss", "Add Lay", "Remove card 1", "Clear the loop"))
  expect not tab.is_visible(fresh_start)
  tab.reload()
  expect not tab.is_visible(fresh_start) and tab.stored(:local, "logbook.unread") == broken_logbook
}

test "a page that's open when the logbook is damaged loses nothing, and so has no notice" {
  tab = open_with("meadow", solution("meadow"))
  wind_to_the_end(tab)
  tab.store(:local, "logbook", broken_logbook, is_heard: each(true, false))
  expect not tab.is_visible(fresh_start) and tab.count(stars_on_the_twelve) == 3
  tab.click("Add Lay")
  tab.reload()
  expect not tab.is_visible(fresh_start) and tab.count(stars_on_the_twelve) == 3
  expect tab.is_visible("Bring back your best loop (5 cards)")
  expect tab.stored(:local, "logbook.unread") == broken_logbook
}

test "a first visit gets no notice, and nor does a logbook that can be read" {
  tab = open_tab("/")
  expect not tab.is_visible(fresh_start)
  tab.store(:local, "logbook", each("\{}", `{"open":"ponds","loops":{},"best":{"meadow":5}}`))
  tab.reload()
  expect not tab.is_visible(fresh_start)
}

test "made landscapes outlast a logbook that can't be read, and editing one ends the notice" {
  tab = open_made(blank, solution("meadow"))
  wind_to_the_end(tab)
  tab.store(:local, "logbook", broken_logbook)
  tab.reload()
  tab.click("Workshop")
  tab.click(css(".listing"))
  tab.click("Build")
  expect tab.is_visible(fresh_start) and tab.count(css(".brief .earned")) == 3
  tab.click("Swap")
  expect not tab.is_visible(fresh_start)
}

test "a saved card that the level doesn't offer is dropped, and a broken save is ignored" {
  tab = open_with("fog", "Lift, Flip if dead end, Drive")
  expect tab.texts(card_names) == ["Lift", "Drive"] and tab.count(css("select")) == 0
  tab.store(:local, "logbook", "not a logbook")
  tab.reload()
  expect tab.texts(open_title) == ["Open Meadow"]
}

test "a saved loop that opens with fewer cards than it has can still be edited" {
  tab = open_with("meadow", each("Lift, Flip, Drive", "Drive, ".repeat(14) + "Lift"))
  tab.click("Clear the loop")
  expect saved_meadow_loop(tab).is_empty()
}

test "the loop on the screen outlasts a logbook that's erased, broken or can't be written" {
  tab = open_tab("/")
  tab.click("Add Drive")
  match each(0..3) {
    0 => tab.store(:local, "logbook", none)
    1 => tab.store(:local, "logbook", "not a logbook")
    else => tab.set_storage_full(true)
  }

  for _ in 0..2 { tab.click("Add Lift") }
  tab.set_storage_full(false)
  tab.click("Add Lay")
  expect saved_meadow_loop(tab) == loop_of("Lift, Swing left, Lay, Drive, Lift, Lift, Lay")
}

test "one notice has a line for each kind of loss, and an edit ends only the logbook's" {
  set_time_limit(120s)
  tab = open_tab("/")
  make_crossed(tab, "One")
  _ = offer_hoist(tab, "One")
  tab.store(:local, "shelf", "x")
  tab.store(:local, "logbook", "y")
  tab.reload()
  expect tab.texts(notice) == [fresh_start, whole_shelf_lost, one_landscape_lost]
  tab.click("Add Drive")
  for _ in 0..2 {
    expect tab.texts(notice) == [whole_shelf_lost, one_landscape_lost]
    tab.reload()
  }

  tab.click("Dismiss")
  expect tab.count(notice) == 0
  tab.reload()
  expect tab.count(notice) == 0
}
