import json { Json }
import test_tabs { BrowserTab, css, open_tab, wait }
import ./cards { Action, Card, Sign, conditions }
import ./design { Design, Placing, Spot, blank }
import ./grid { Heading }
import ./link { Parcel, pack }
import ./logbook { Logbook }
import ./plane { center }
import ./shelf { Kept, Shelf }

// What the tests look for on the page.
pub const open_title = css("h2")
pub const stars_on_the_twelve = css(".levels .earned")
pub const loop_cards = css(".ticket")
pub const card_names = css(".ticket b")
pub const tray_cards = css(".tray button")
pub const best_loop_offer = css(".recall")
pub const news_panel = css(".news")
pub const news = css(".news h3, .news p")
pub const news_heading = css(".news h3")
pub const news_body = css(".news p")
pub const roster = css(".roster li")
pub const sheet = css(".easel")

pub fn every_card() -> List<Card> {
  Action.all.flat_map(action => conditions(Sign.all).map(condition => Card { action, condition }))
}

// Reads a loop such as "Lift, Flip if dead end".
pub fn loop_of(text: Str) -> List<Card> {
  text.split_text(", ").list().map(label => {
    every_card().first_where(card => card.label() == label) else panic("there's no such card")
  })
}

// The loop that each level's hint leads to.
pub table solution(level_id: Str) -> Str {
  "meadow"    => "Lift, Swing left, Lay, Swing left, Drive"
  "hedgerow"  => "Lift, Swing right, Lay, Swing right, Drive"
  "ponds"     => "Lift, Flip, Swing left, Lay, Swing left, Drive"
  "spare"     => "Lift, Swap, Swing left, Lay, Swing left, Drive"
  "horseshoe" => "Lift, Flip if left curve, Swing left, Lay, Swing left, Drive"
  "marsh"     => "Lift, Flip if dead end, Swing left, Lay, Swing left, Drive"
  "orchard"   => "Lift, Swing left unless tree on left, Swing right if tree on left, Lay, Swing left unless tree on left, Swing right if tree on left, Drive"
  "fog"       => "Lift, Swing left, Lay, Swing left, Drive, Lift, Flip, Swing left, Lay, Swing left, Drive"
  "causeway"  => "Lift, Swap if right curve, Lift unless straight, Swing left, Lay, Swing left, Drive"
  "trestle"   => "Lift, Flip, Flip if dead end, Swing left, Lay, Swing left, Drive"
  "woods"     => "Drive unless rail behind, Drive if tree on left, Drive if tree on left, Drive if tree on left, Lift, Swing left, Lay, Swing left"
  "home"      => "Lift, Flip if dead end, Swap if dead end, Swing left unless tree on left, Swing right if tree on left, Lay, Swing left unless tree on left, Swing right if tree on left, Drive"
  else        => ""
}

// Each of these crosses Horseshoe Lake. The padded one has seven cards, and the others have six.
pub const padded_lake_loop =
  "Lift, Flip if left curve, Swing left, Lay, Swing left, Drive, Flip if straight"

pub const lake_loop = "Lift, Flip if left curve, Swing left, Lay, Swing left, Drive"
pub const mirrored_lake_loop = "Lift, Flip if left curve, Swing right, Lay, Swing right, Drive"

// Both of these cross a blank landscape, but only the second gets across `with_trees`.
pub const plain_loop = solution("meadow")
pub const tree_dodging_loop = solution("orchard")

// The first takes back piece 7. The second goes on to put it aboard if it's a left curve, as it is
// in `with_bent_head`, and then crosses.
pub const unlaying_loop = "Swing left, Unlay"

pub const head_mending_loop =
  "{unlaying_loop}, Swap if left curve, Lay if straight, Swing left, {plain_loop}"

// Columns and rows count from 1 here, as they do on the page.
pub fn spot_at(column: Int, row: Int) -> Spot { Spot { column: column - 1, row: row - 1 } }

pub fn with_trees() -> Design {
  var wooded = copy blank
  for spot in [spot_at(10, 7), spot_at(14, 9)] { wooded.paint(spot, :tree) }
  wooded
}

pub fn with_bent_head() -> Design {
  var bent = copy blank
  bent.shapes[6] = :left
  bent
}

pub fn with_loose(design: Design, spot: Spot, heading: Heading) -> Design {
  Design { ..design, seventh: :loose(Placing { spot, heading }) }
}

// Opens the page as someone would find it who had left this loop on this level.
pub fn open_with(level_id: Str, cards: Str) -> BrowserTab {
  var book = Logbook { open: level_id }
  book.loops[level_id] = loop_of(cards).map(card => card.label())
  open_logbook(book)
}

pub fn open_logbook(book: Logbook) -> BrowserTab {
  tab = open_tab("/")
  tab.store(:local, "logbook", json.encode(book))
  tab.reload()
  tab
}

// The twelve are numbered from 1, as they are on the page.
pub fn go_to_level(tab: BrowserTab, number: Int) {
  tab.click(css("[role=tab]:nth-child({number}) .halt", text: "{number}"))
}

pub fn open_levels_stars(tab: BrowserTab) -> Text? {
  tab.attribute(css("[aria-selected=true] .stars"), "aria-label")
}

pub fn run_to_the_end(tab: BrowserTab) {
  tab.set_frame_rate(10)
  tab.click("10×")
  tab.click("Run")
  wait(15s)
}

// This is much quicker than a run, for a test that only looks at the ending.
pub fn wind_to_the_end(tab: BrowserTab) {
  tab.type("Journey", tab.attribute("Journey", "max") else panic("the slider has no end"))
}

// This id sorts before any that the page gives out, so it's first in the list.
pub const mine = "0-mine"

// Opens the page on a landscape that the player has made, and left this loop on.
pub fn open_made(made: Design, cards: Str) -> BrowserTab {
  var kept = Shelf {}
  kept.landscapes[mine] = Kept { design: made, cards: loop_of(cards) }
  open_shelf(kept)
}

pub fn open_at_build_desk() -> BrowserTab {
  tab = open_made(blank, plain_loop)
  tab.click("Build")
  tab
}

pub fn open_shelf(kept: Shelf) -> BrowserTab {
  tab = open_tab("/")
  store_shelf(tab, kept)
  tab.store(:local, "logbook", json.encode(Logbook { open: mine }))
  tab.reload()
  tab
}

// Saves these landscapes as another tab would.
pub fn store_shelf(tab: BrowserTab, shelf: Shelf, is_heard: Bool = true) {
  for id, kept in shelf.landscapes {
    tab.store(:local, "landscape/{id}", json.encode(kept), is_heard: is_heard)
  }
}

pub fn saved_meadow_loop(tab: BrowserTab) -> List<Card> {
  text = tab.stored(:local, "logbook") else panic("nothing is saved")
  labels = json.decode<Logbook>(text).loops.get("meadow") else panic("the loop isn't saved")
  labels.flat_map(label => loop_of(label))
}

// How earlier builds saved a shelf. It's kept apart from the type that the page reads that with.
data OldShelf { landscapes: Map<Text, Kept> }

OldShelf is Json

pub fn bundled(shelf: Shelf) -> Text { json.encode(OldShelf { landscapes: shelf.landscapes }) }

pub fn unbundled(text: Str) -> Shelf {
  Shelf { landscapes: json.decode<OldShelf>(text).landscapes }
}

pub fn saved_shelf(tab: BrowserTab) -> Shelf {
  var shelf = unbundled(tab.stored(:local, "shelf") else bundled(Shelf {}))
  for name, text in all_saved(tab) {
    if name.strip_prefix("landscape/") is some(id) {
      shelf.landscapes[id] = json.decode<Kept>(text)
    }
  }

  shelf
}

pub fn all_saved(tab: BrowserTab) -> Map<Text, Text> {
  Map.of(tab.stored_keys(:local), name => (name, tab.stored(:local, name) else panic("it's gone")))
}

pub fn make_blank(tab: BrowserTab) {
  tab.click("Workshop")
  tab.click("New blank landscape")
  tab.click("Loop")
}

// This leaves the Build desk open.
pub fn make_titled(tab: BrowserTab, title: Str) {
  tab.click("Workshop")
  tab.click("New blank landscape")
  tab.type("Title", title)
}

pub fn write_loop(tab: BrowserTab, cards: Str) {
  if tab.is_enabled("Clear the loop") { tab.click("Clear the loop") }
  for position, card in loop_of(cards) {
    tab.click("Add {card.action.label}")
    if card.condition != :always {
      tab.type("When to play card {position + 1}", card.condition.label())
    }
  }
}

// The loop on the screen, conditions included. Each card's handle has to be named for what it
// shows.
pub fn shown_loop(tab: BrowserTab) -> List<Card> {
  was_building = tab.count(css(".workbench")) > 0
  if was_building { tab.click("Loop") }
  has_conditions = tab.count(css(".ticket select")) > 0
  var labels = tab.texts(card_names)
  for i, edit label in labels {
    condition = if has_conditions { tab.value("When to play card {i + 1}") } else { "always" }
    if condition != "always" { label.add(" {condition}") }
    expect tab.name_of(css(".rack li:nth-child({i + 1}) > button")) == "Move {label}"
  }

  if was_building { tab.click("Build") }
  labels.flat_map(label => loop_of(label))
}

// Moves the pointer to the middle of a tile, on a landscape that's being built.
pub fn point_to(tab: BrowserTab, column: Int, row: Int) {
  at = center(spot_at(column, row).tile())
  tab.point_at(sheet, at.x, at.y)
}

pub fn use_tool_at(tab: BrowserTab, tool: Str, column: Int, row: Int) {
  tab.click(tool)
  point_to(tab, column, row)
  tab.pointer_down()
  tab.pointer_up()
}

pub fn arrive_with(tab: BrowserTab, cards: Str) {
  write_loop(tab, cards)
  wind_to_the_end(tab)
  expect tab.has_text(news_heading, "Arrived at")
}

pub fn make_crossed(tab: BrowserTab, title: Str) {
  make_titled(tab, title)
  tab.click("Loop")
  arrive_with(tab, plain_loop)
}

// The tally above the loop ends with par.
pub fn par_and_stars(tab: BrowserTab) -> (Text, Int) {
  (_, par) = tab.texts(css(".tally"))[0].cut_text(" · ")
  (par else panic("there's no par"), tab.count(css(".brief .earned")))
}

pub fn link_to(design: Design, cards: Str) -> Text {
  "/#{pack(Parcel { design, cards: loop_of(cards) })}"
}

// The part of the link that follows the site's name.
pub fn copied_link(tab: BrowserTab) -> Text {
  tab.click("Copy link")
  whole = tab.copied() else panic("nothing was copied")
  expect whole.starts_with("http") and whole.size < 2000
  whole[whole.find_bytes("/#") else panic("it has no fragment")..]
}

pub fn listed(tab: BrowserTab) -> List<Text> {
  tab.click("Workshop")
  rows = tab.texts(css(".listing :is(b, small)")).chunks(2).map(row => row.join(", "))
  tab.click("Close")
  rows
}

pub fn open_listed(tab: BrowserTab, title: Str) {
  tab.click("Workshop")
  tab.click(css(".listing", showing: title))
}

pub fn delete_listed(tab: BrowserTab, title: Str) {
  tab.click("Workshop")
  tab.click("Delete {title}")
  tab.click("Delete")
  tab.click("Close")
}

// The design of the newest landscape.
pub fn saved_design(tab: BrowserTab) -> Design {
  saved_shelf(tab).landscapes.values().last()?.design else panic("the shelf is empty")
}
