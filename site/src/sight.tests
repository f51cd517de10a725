// What the player can see without scrolling. These need layout, so they run in Chromium.
import test_tabs { BoundingBox, BrowserTab, css, open_blank_tab, wait }
import ./atlas { levels }
import ./design { Design, blank }
import ./helpers {
  best_loop_offer, card_names, go_to_level, loop_cards, loop_of, make_blank, news_body,
  news_heading, news_panel, open_logbook, open_made, open_title, open_with, plain_loop,
  run_to_the_end, sheet, solution, tray_cards, wind_to_the_end, write_loop,
}
import ./logbook { Logbook }

with test_tabs

const laptop = BoundingBox { x: 0.0, y: 0.0, width: 1366.0, height: 650.0 }
const phone = BoundingBox { x: 0.0, y: 0.0, width: 390.0, height: 700.0 }

const stranded_on_11 =
  "Lift, Swing left, Lay, Swing left, Drive, Lift, Flip, Swing left, Lay, Swing left, Lay"

fn fit(tab: BrowserTab, window: BoundingBox) {
  tab.resize(window.width.to_int_clamped(0, 9999), window.height.to_int_clamped(0, 9999))
}

// The browser scrolls by whole pixels, so an edge may be out by a part of one.
fn is_within(box: BoundingBox, frame: BoundingBox) -> Bool {
  box.x > frame.x - 1.0
    and box.y > frame.y - 1.0
    and box.x + box.width < frame.x + frame.width + 1.0
    and box.y + box.height < frame.y + frame.height + 1.0
}

fn shows_card(tab: BrowserTab, number: Int, window: BoundingBox) -> Bool {
  box = tab.bounding_box(css(".rack li:nth-child({number}) .ticket"))
  is_within(box, window)
    and is_within(box, tab.bounding_box(css(".rack")))
    and [".landscape", ".controls"].all(cover => not box.overlaps(tab.bounding_box(css(cover))))
}

test "the card that strands the engine comes into view, and so does the first after a step" {
  set_time_limit(120s)
  tab = open_with("fog", stranded_on_11)
  fit(tab, laptop)
  expect not shows_card(tab, 11, laptop)
  run_to_the_end(tab)
  expect tab.is_visible("Stranded on lap 1, card 11") and shows_card(tab, 11, laptop)
  tab.click("Rewind")
  tab.click("Step")
  wait(1s)
  expect shows_card(tab, 1, laptop)
}

// Five cards that are always skipped make the hinted loop as long as a loop can be.
const longest = "Drive if straight, ".repeat(5) + solution("home")

type Halt = step | step_back | slide | pause | step_after_pause

// Leaves the engine at rest near this step, having scrolled just before the last press.
fn come_to_rest(tab: BrowserTab, halt: Halt, near: Int, scroll: F64) {
  tab.press("w")
  tab.type("Journey", "{near}")
  if halt == :pause or halt == :step_after_pause {
    tab.press("r")
    wait(200ms)
  }

  if halt == :step_after_pause { tab.press("r") }
  if scroll != 0.0 { tab.scroll_by(css(".rack"), 0.0, scroll) }
  match halt {
    :step | :step_after_pause => tab.press("s")
    :step_back => tab.press("a")
    :slide => tab.type("Journey", "{near + 14}")
    :pause => tab.press("r")
  }

  wait(1s)
}

fn current_card(tab: BrowserTab) -> Int {
  tab.texts(css("[aria-current=step] .position"))[0].to_int() else panic("a card has a number")
}

test "however the engine comes to rest, its card is in view, and can be scrolled away from" {
  set_time_limit(120s)
  (near, away) = each((13, -2000.0), (16, 2000.0))
  tab = open_with("home", longest)
  fit(tab, laptop)
  tab.set_frame_rate(10)
  for halt in Halt.all {
    come_to_rest(tab, halt, near, away)
    expect shows_card(tab, current_card(tab), laptop)
    tab.scroll_by(css(".rack"), 0.0, away)
    wait(1s)
    expect not shows_card(tab, current_card(tab), laptop)
  }
}

test "in one column, playing leaves the window where it is" {
  set_time_limit(120s)
  (width, height) = each((390, 700), (940, 500))
  tab = open_with("home", longest)
  tab.resize(width, height)
  tab.set_frame_rate(10)
  tab.scroll_by(css(".brief"), 0.0, 150.0)
  before = tab.bounding_box(css("h1"))
  for halt in Halt.all {
    come_to_rest(tab, halt, 13, 0.0)
    expect tab.bounding_box(css("h1")) == before
  }
}

fn shows_lamps_and_map(tab: BrowserTab, count: Int) -> Bool {
  lamps = tab.bounding_boxes(css(".lamps li"))
  desk = tab.bounding_box(css(".desk"))
  lamps.size == count
    and lamps.all(lamp => is_within(lamp, laptop) and is_within(lamp, desk))
    and is_within(tab.bounding_box(css(".landscape")), laptop)
}

test "on a laptop, the ninth card, the lamps and the map are in view together" {
  tab = open_with("home", solution("home"))
  fit(tab, laptop)
  tab.set_frame_rate(10)
  for _ in 0..9 { tab.click("Step") }
  wait(1s)
  expect shows_lamps_and_map(tab, 7)
  expect current_card(tab) == 9 and shows_card(tab, 9, laptop)
}

test "on a laptop, the lamps show with the map wherever there are conditions, whatever else does" {
  set_time_limit(120s)
  with_signs = levels.filter(it => not it.signs.is_empty())
  level = with_signs[each(0..with_signs.size)]
  tab = open_with(level.id, solution(level.id))
  fit(tab, laptop)

  // The news of an arrival is the tallest, and a longer loop then brings the offer of this one.
  tab.click("Hint")
  wind_to_the_end(tab)
  expect shows_lamps_and_map(tab, level.signs.size)
  for _ in tab.count(loop_cards)..14 { tab.click("Add Lift") }
  wind_to_the_end(tab)
  expect tab.count(best_loop_offer) == 1 and shows_lamps_and_map(tab, level.signs.size)
  expect shows_card(tab, current_card(tab), laptop)
}

test "the map fills its frame, and the workshop's sheet lies exactly over it" {
  set_time_limit(120s)
  tab = open_made(blank, plain_loop)
  tab.click("Build")
  for window in [laptop, phone] {
    fit(tab, window)
    map = tab.bounding_box(css("[aria-label^='A map of']"))
    expect is_within(tab.bounding_box(css(".landscape")), map)
    expect tab.bounding_box(sheet) == map
  }
}

fn shows_news_and_tray(tab: BrowserTab) -> Bool {
  panel = tab.bounding_box(news_panel)
  [".landscape", ".controls", ".news", ".roster", ".desk", ".tray"].all(
    part => is_within(tab.bounding_box(css(part)), laptop)
  )
    and tab.bounding_boxes(css(".news :is(h3, p, button, strong)")).all(it => is_within(it, panel))
    and not tab.overflows_horizontally(css(".news, .brief, .roster li"))
}

test "on a laptop, no arrival pushes the news or the tray out of view" {
  set_time_limit(120s)
  var book = Logbook {}
  has_crossed_all = each(false, true)
  for level in levels {
    // One card over par gets the longest of the verdicts.
    cards = solution(level.id) + (if level.signs.is_empty() { "" } else { ", Flip if straight" })
    expect book.keep_loop(level, loop_of(cards), [])
    if has_crossed_all { book.best[level.id] = 14 }
  }

  tab = open_logbook(book)
  fit(tab, laptop)
  for index, level in levels {
    go_to_level(tab, index + 1)
    tab.click("Hint")
    wind_to_the_end(tab)
    expect tab.has_text(news_heading, "Arrived at {level.station_name}")
      and shows_news_and_tray(tab)
  }
}

// Thirty of the widest letters, in one word and in words that wrap badly.
const longest_names = ["W".repeat(30), "🚂".repeat(30), "{"W".repeat(14)} {"W".repeat(15)}"]

// The longer loop arrives second, for the longest verdict and the offer of the best loop.
fn arrive_over_par(tab: BrowserTab) {
  wind_to_the_end(tab)
  for _ in 0..2 { tab.click("Add Swing right") }
  wind_to_the_end(tab)
  expect tab.has_text(news_body, "It can be done with 5.") and tab.count(best_loop_offer) == 1
}

test "on a laptop, the news and the tray stay in view with the longest names" {
  set_time_limit(120s)
  name = longest_names[each(0..3)]
  tab = open_made(Design { ..blank, title: name, station_name: name }, plain_loop)
  fit(tab, laptop)
  arrive_over_par(tab)
  expect shows_news_and_tray(tab) and shows_lamps_and_map(tab, 7)
  tab.click("Step back")
  expect tab.has_text(news_panel, "Full steam") and shows_news_and_tray(tab)
}

// A touch screen gets larger buttons and text.
fn open_on_a_phone() -> BrowserTab {
  tab = open_blank_tab()
  if each(false, true) { tab.add_touch_screen() }
  fit(tab, phone)
  tab.visit("/")
  tab
}

fn shows_first_screen(tab: BrowserTab, window: BoundingBox) -> Bool {
  [".landscape", ".run"].all(part => is_within(tab.bounding_box(css(part)), window))
    and shows_card(tab, 1, window)
}

test "on a phone, a first visit shows the map, Run and the card Lift" {
  tab = open_on_a_phone()
  expect tab.texts(card_names)[0] == "Lift" and shows_first_screen(tab, phone)
}

test "every landscape opens on a phone with the map, Run and its first card in view" {
  set_time_limit(120s)
  tab = open_on_a_phone()
  for index, level in levels {
    go_to_level(tab, index + 1)
    expect tab.texts(open_title) == [level.title] and shows_first_screen(tab, phone)
  }
}

test "on a phone, neither the news nor the offer of a best loop pushes the first card away" {
  set_time_limit(120s)
  tab = open_on_a_phone()
  first_card = tab.bounding_boxes(loop_cards)[0]
  tab.click("Add Swing left")
  tab.click("Add Drive")
  tab.scroll_by(css(".rack"), 0.0, -2000.0)
  wind_to_the_end(tab)
  expect tab.is_visible("Next landscape") and shows_first_screen(tab, phone)
  expect tab.bounding_boxes(loop_cards)[0] == first_card

  tab.click("Remove card 4")
  tab.scroll_by(css(".rack"), 0.0, -2000.0)
  wind_to_the_end(tab)
  expect tab.count(css(".failed, .recall")) == 2 and shows_first_screen(tab, phone)
  expect tab.bounding_boxes(loop_cards)[0] == first_card
}

test "on a phone, a made landscape shows the map, Run and its first card, with the longest names" {
  set_time_limit(120s)
  name = longest_names[each(0..2)]
  tab = open_on_a_phone()
  make_blank(tab)
  tab.click("Build")
  for field in ["Title", "Station’s name"] { tab.type(field, name) }
  tab.click("Loop")
  write_loop(tab, plain_loop)
  arrive_over_par(tab)
  tab.scroll_by(css(".rack"), 0.0, -2000.0)
  expect is_within(tab.bounding_box(css("h1")), phone) and shows_first_screen(tab, phone)
  expect not tab.overflows_horizontally(css("html, .news, .brief"))
}

// No label spills over the edge of its card, or comes right up to it.
fn has_whole_labels(tab: BrowserTab) -> Bool {
  cards = tab.bounding_boxes(tray_cards)
  for i, label in tab.bounding_boxes(css(".tray span")) {
    inside = BoundingBox { ..cards[i], x: cards[i].x + 1.0, width: cards[i].width - 2.0 }
    if not is_within(label, inside) { return false }
  }

  not tab.overflows_horizontally(css("html, .tray, .tray button, .tray span"))
}

test "eight cards fit in the room that seven take, and each label is whole" {
  set_time_limit(120s)
  tab = open_on_a_phone()
  for window in [laptop, phone, BoundingBox { ..phone, width: 360.0 }] {
    fit(tab, window)
    go_to_level(tab, 12)
    room = tab.bounding_box(css(".tray"))
    make_blank(tab)
    tray = tab.bounding_box(css(".tray"))
    expect (tray.width, tray.height) == (room.width, room.height)
    expect tab.count(tray_cards) == 8 and has_whole_labels(tab)
  }
}

test "on a laptop, every card on offer is in view at the workbench" {
  tab = open_made(blank, plain_loop)
  fit(tab, laptop)
  tab.click("Build")
  cards = tab.bounding_boxes(css(".offers"))[0]
  expect is_within(cards, laptop) and is_within(cards, tab.bounding_box(css(".settings")))
}
