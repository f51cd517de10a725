import random
import test_tabs { css, open_tab }
import ./atlas { levels }
import ./cards { Card }
import ./design { Design, blank }
import ./helpers {
  arrive_with, best_loop_offer, card_names, go_to_level, head_mending_loop, loop_cards, loop_of,
  make_blank, mine, news_body, news_panel, open_at_build_desk, open_made, open_with,
  padded_lake_loop, par_and_stars, plain_loop, roster, saved_design, saved_shelf, shown_loop,
  spot_at, store_shelf, unlaying_loop, use_tool_at, wind_to_the_end, with_trees, write_loop,
}

with test_tabs

test "the track is set at the workbench, and each setting is one step to undo and redo" {
  tab = open_at_build_desk()
  tab.type("Piece 7’s shape", "right curve")
  tab.type("Engine on", "piece 6")
  tab.type("Piece 1 heads", "northeast")
  tab.type("Piece 7 starts", "aboard")
  expect tab.texts(roster) == ["1 next", "2", "3", "4", "5", "6 engine", "7 aboard"]
  expect tab.attribute(css(".roster .apart svg"), "aria-label") == "right curve"
  changed = saved_design(tab)
  expect changed.rear.heading == 5
  for _ in 0..4 { tab.click("Undo") }
  expect saved_design(tab) == blank and tab.is_disabled("Undo") and tab.value("Engine on") == "3"
  for _ in 0..4 { tab.press("ctrl+shift+z") }
  expect saved_design(tab) == changed and tab.is_disabled("Redo")
}

test "track that leaves the map or meets itself is saved, but can't be run" {
  tab = open_at_build_desk()
  fault = each("Piece 3 is off the map.", "Piece 7 is on piece 1’s tile.")
  if fault.contains("map") {
    tab.type("Piece 1 heads", "west")
  } else {
    for number in 1..=7 { tab.type("Piece {number}’s shape", "left curve") }
  }

  for _ in 0..2 {
    expect tab.has_text(news_panel, fault) and tab.is_disabled("Run")
    tab.reload()
  }
}

test "a name is saved as it's typed, if it has 1 to 30 characters" {
  tab = open_at_build_desk()
  tab.type("Title", "🚂".repeat(30))
  tab.type("Station’s name", "Far Halt")
  expect tab.texts(css("h2, .sign text")) == ["🚂".repeat(30), "Far Halt"]
  tab.click("Undo")
  expect saved_design(tab) == Design { ..blank, title: "🚂".repeat(30) }
  (typed, kept) = each(("", "🚂".repeat(30)), ("W".repeat(31), "W".repeat(30)))
  tab.type("Title", typed)
  expect tab.is_visible("Use 1 to 30 characters.") and saved_design(tab).title == kept
  tab.press("tab")
  expect not tab.is_visible("Use 1 to 30 characters.") and tab.value("Title") == kept
}

test "a change sends the engine to the start and clears the trail" {
  tab = open_made(with_trees(), plain_loop)
  wind_to_the_end(tab)
  if each(false, true) { tab.click("Add Lift") }
  expect tab.count(css(".stop")) == 1
  tab.click("Build")
  tab.click("Swap")
  expect tab.value("Journey") == "0" and tab.count(css(".stop, .route.old")) == 0
}

test "the last card on offer can't be withdrawn" {
  tab = open_at_build_desk()
  for kind in Action.all.filter(it => it != :lay) { tab.click(kind.label) }
  expect tab.is_disabled("Lay")
  tab.click("Loop")
  expect tab.texts(css(".ticket b, .tray button")) == ["Lay", "Lay"]
}

test "a copy of Horseshoe Lake loses a card and its par with a condition, and the lake doesn't" {
  set_time_limit(120s)
  tab = open_with("horseshoe", padded_lake_loop)
  wind_to_the_end(tab)
  logbook = tab.stored(:local, "logbook")
  tab.click("Workshop")
  tab.click("Copy “Horseshoe Lake”")
  expect saved_design(tab).land() == levels[4].land
  tab.click("Loop")
  expect tab.texts(css(".lamps li")) == ["straight", "left curve", "right curve"]
  expect par_and_stars(tab) == ("no par", 0) and tab.count(loop_cards) == 0
  arrive_with(tab, padded_lake_loop)
  expect par_and_stars(tab) == ("par 7", 3)

  for (press, cards, standing) in [
    ("straight", 6, ("no par", 0)),
    ("Undo", 7, ("par 7", 3)),
    ("Redo", 6, ("no par", 0)),
  ] {
    tab.click("Build")
    tab.click(press)
    tab.click("Loop")
    expect tab.count(loop_cards) == cards and par_and_stars(tab) == standing
    expect tab.count(best_loop_offer) == 0 and tab.is_disabled("Undo")
  }

  wind_to_the_end(tab)
  expect par_and_stars(tab) == ("par 6", 3)
  go_to_level(tab, 5)
  expect tab.stored(:local, "logbook") == logbook and tab.count(css(".lamps li")) == 3
}

test "undoing a change to the landscape leaves a later edit of the loop, from either tab" {
  tab = open_at_build_desk()
  tab.click("Drive")
  tab.type("Journey", "2")
  editor = each(tab, open_tab("/"))
  editor.click("Loop")
  editor.click("Add Swap")
  tab.click("Build")
  tab.click("Undo")
  tab.click("Loop")
  expect saved_design(tab) == blank
  expect tab.texts(card_names) == ["Lift", "Swing left", "Lay", "Swing left", "Swap"]
}

test "neither an edit nor an undo erases a change that this tab hasn't heard of" {
  tab = open_at_build_desk()
  tab.click("Swap")
  var newer = saved_shelf(tab)
  expect newer.redesign(mine, with_trees(), saved_design(tab))
  store_shelf(tab, newer, is_heard: false)
  tab.click(each("Flip", "Undo"))
  expect tab.is_visible("Another tab had changed this landscape, so your last edit wasn’t made.")
  expect saved_shelf(tab) == newer and tab.count(css(".tree")) == 2
  expect tab.is_checked("Flip") and tab.is_disabled("Undo") and tab.is_disabled("Redo")
}

test "pressing things at random in the workshop never breaks the page" {
  set_time_limit(120s)
  tab = open_made(Design.of(levels[9]), helpers.solution("trestle"))
  tab.set_frame_rate(10)
  tab.click("Build")
  tab.run_random_steps(40)
  expect tab.count(css(".piece")) == 7
}

test "undoing a withdrawal brings back another tab's cards, though this engine has arrived" {
  set_time_limit(120s)
  tab = open_made(blank, plain_loop)
  wind_to_the_end(tab)
  other = open_tab("/")
  write_loop(other, head_mending_loop)
  for press in ["Build", "Unlay", "Undo"] { tab.click(press) }
  for either in [tab, other] { expect shown_loop(either) == loop_of(head_mending_loop) }
  tab.reload()
  expect shown_loop(tab) == loop_of(head_mending_loop)
}

test "undoing a withdrawal doesn't put back a card that another tab removed" {
  tab = open_made(blank, "Lift, Flip, Swing left, Lay, Swing left, Drive")
  tab.type("Journey", "1")
  other = open_tab("/")
  other.click("Remove card 2")
  for press in ["Build", "Flip", "Undo"] { tab.click(press) }
  for either in [tab, other] { expect shown_loop(either) == loop_of(plain_loop) }
}

test "redoing an offer brings back the cards that another tab wrote with it" {
  set_time_limit(120s)
  tab = open_tab("/")
  for press in ["Workshop", "Copy “Open Meadow”", "Unlay", "Loop"] { tab.click(press) }
  write_loop(tab, plain_loop)
  tab.type("Journey", "1")
  other = open_tab("/")
  write_loop(other, unlaying_loop)
  tab.click("Build")
  for (press, cards) in [("Undo", "Swing left"), ("Redo", unlaying_loop)] {
    tab.click(press)
    for either in [tab, other] { expect shown_loop(either) == loop_of(cards) }
  }
}

data Version { design: Design, cards: List<Card> }

// What's saved, and the steps that Undo and Redo go to. It knows nothing of the engine.
data Model { now: Version, earlier: List<Version> = [], later: List<Version> = [] }

fn Model.change_to(edit self, design: Design) {
  @now = Version { design, cards: @now.cards.filter(card => design.offers(card)) }
}

// Cards come back with their offer, unless the loop has been edited since they left.
fn Model.return_to(edit self, version: Version) {
  is_unedited = @now.cards == version.cards.filter(card => @now.design.offers(card))
  if is_unedited { @now = version } else { @change_to(version.design) }
}

test "offers, Undo and Redo leave the same loop wherever the engine is, and whoever wrote it" {
  set_time_limit(120s)
  var dice = random.new(each(1, 2))
  var model = Model { now: Version { design: blank, cards: loop_of(plain_loop) } }
  spares = loop_of("Flip, Unlay, Swap if straight, Drive")
  tab = open_at_build_desk()
  for _ in 0..40 {
    match dice.below(3) {
      0 => tab.press_in("Choose", "w")
      1 => tab.type("Journey", "1")
      else => wind_to_the_end(tab)
    }

    if dice.below(2) == 0 {
      more = List.filled_by(dice.below(4), _ => spares[dice.below(spares.size)])
      model.now.cards = loop_of("Lift") + more.filter(card => model.now.design.offers(card))
      var newer = saved_shelf(tab)
      newer.landscapes[mine].cards = copy model.now.cards
      store_shelf(tab, newer, is_heard: dice.below(2) == 0)
    }

    label = ["Flip", "Unlay", "straight"][dice.below(3)]
    before = copy model.now
    match dice.below(3) {
      0 => {
        tab.click(label)
        (model.earlier, model.later) = (model.earlier + [before], [])
        model.change_to(saved_design(tab))
      }
      1 => {
        version = model.earlier.pop() else continue
        tab.click("Undo")
        model.later.push(before)
        model.return_to(version)
      }
      else => {
        version = model.later.pop() else continue
        tab.click("Redo")
        model.earlier.push(before)
        model.return_to(version)
      }
    }

    expect saved_design(tab) == model.now.design and shown_loop(tab) == model.now.cards
    expect saved_shelf(tab).landscapes[mine].cards == model.now.cards
  }
}

test "withdrawing any card or condition, and undoing that, leaves the latest loop as it was" {
  set_time_limit(120s)
  (step, is_heard) = (each("0", "1"), each(true, false))
  tab = open_at_build_desk()
  for card in loop_of("Flip, Unlay, Swap if straight, Lay unless dead end") {
    tab.type("Journey", step)
    var newer = saved_shelf(tab)
    newer.landscapes[mine].cards = [card] + loop_of(plain_loop) + [card]
    store_shelf(tab, newer, is_heard: is_heard)
    tab.click(
      if card.condition is :when(sign) | :unless(sign) { sign.label } else { card.action.label }
    )
    expect shown_loop(tab) == loop_of(plain_loop)
    tab.click("Undo")
    expect saved_shelf(tab) == newer
  }
}

test "each desk's Undo leaves the other's work alone, until a change of offer ends the loop's" {
  set_time_limit(120s)
  tab = open_tab("/")
  make_blank(tab)
  write_loop(tab, plain_loop)
  tab.click("Build")
  use_tool_at(tab, "Tree", 3, 3)
  for (desk, keys, card_count, tree_count) in [
    ("Loop", "ctrl+z", 4, 1),
    ("Build", "ctrl+z", 4, 0),
    ("Loop", "ctrl+shift+z", 5, 0),
  ] {
    tab.click(desk)
    tab.press(keys)
    expect shown_loop(tab) == loop_of(plain_loop)[..card_count]
    expect tab.count(css(".tree")) == tree_count
  }

  for press in ["Build", "Swap", "Loop"] { tab.click(press) }
  expect shown_loop(tab) == loop_of(plain_loop)
  expect tab.is_disabled("Undo") and tab.is_disabled("Redo")
}

test "piece 7 goes aboard, comes loose on the chosen tile, and is put back by Undo" {
  set_time_limit(120s)
  tab = open_with("trestle", "Drive")
  for press in ["Workshop", "Copy “The Trestle”"] { tab.click(press) }
  expect saved_design(tab).seventh == :loose(Placing { spot: spot_at(14, 9), heading: 0 })
  tab.type("Piece 7 heads", "west")
  expect tab.is_visible("Piece 7 heads")
  tab.type("Piece 7 starts", "aboard")
  expect not tab.is_visible("Piece 7 heads")

  use_tool_at(tab, "Choose", 10, 2)
  tab.type("Piece 7 starts", "loose")
  expect saved_design(tab).seventh == :loose(Placing { spot: spot_at(10, 2), heading: 0 })
  expect tab.attribute("Piece 7", "aria-pressed") == "true"
  expect tab.texts(news_body)
    == ["Piece 7 is on a tree. Each piece needs grass or a bridge to itself."]
  tab.click("Undo")
  expect saved_design(tab).seventh == :aboard
  tab.click("Undo")
  expect saved_design(tab).seventh == :loose(Placing { spot: spot_at(14, 9), heading: 3 })
}
