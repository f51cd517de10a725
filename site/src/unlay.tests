// The Unlay card, as a maker and a friend meet it on the page.
import test_tabs { BrowserTab, css, open_tab, wait }
import ./design { blank }
import ./helpers {
  arrive_with, copied_link, go_to_level, head_mending_loop, loop_cards, make_blank, news, open_made,
  open_with, par_and_stars, plain_loop, roster, solution, spot_at, tray_cards, unlaying_loop,
  wind_to_the_end, with_bent_head, with_loose,
}
import ./plane { center }

with test_tabs

fn step(tab: BrowserTab, count: Int) {
  tab.set_frame_rate(10)
  for _ in 0..count { tab.click("Step") }
  wait(1s)
}

// The number of each piece that's drawn on the ground in the middle of this tile.
fn track_on(tab: BrowserTab, column: Int, row: Int) -> List<Text> {
  at = center(spot_at(column, row).tile())
  tab.texts(css(".on-ground[transform='translate({at.svg()})'] text"))
}

test "Unlay takes the head of the line over trees, and a step back returns it" {
  var wooded = copy blank
  for row in [7, 9] { wooded.paint(spot_at(8, row), :tree) }
  tab = open_made(wooded, unlaying_loop)
  step(tab, 2)
  expect tab.texts(css(".on-hook text")) == ["7"] and track_on(tab, 8, 8).is_empty()
  expect tab.texts(css(".lit")) == ["straight", "rail behind"]
  tab.click("Step back")
  expect tab.count(css(".on-hook")) == 0 and track_on(tab, 8, 8) == ["7"]
  tab.click("Run")
  wait(3s)
  expect tab.texts(news) == ["Stranded on lap 2, card 2", "There’s already a piece on the hook."]
}

test "an Unlay that can't be played strands the engine, and the news says why" {
  (cards, number, reason) = each(
    ("Unlay", 1, "The crane is pointing behind. It has to swing ahead before it can unlay."),
    ("Lift, Unlay", 2, "There’s already a piece on the hook."),
    (
      "Drive, Drive, Drive, Swing left, Unlay",
      5,
      "The piece at the head of the line is under the wheels.",
    ),
  )
  tab = open_made(blank, cards)
  wind_to_the_end(tab)
  expect tab.texts(news) == ["Stranded on lap 1, card {number}", reason]
  expect tab.texts(css(".stop text")) == ["Card {number}: Unlay"] and track_on(tab, 8, 8) == ["7"]
}

test "Unlay takes a condition" {
  tab = open_made(blank, "Unlay if straight, Swing left, Unlay unless straight")
  step(tab, 1)
  expect tab.texts(news) == ["Lap 1, card 1", "Skipped: Unlay if straight"]
  step(tab, 2)
  expect tab.texts(roster).last() == "7 hook"
}

test "Unlay and then Lay gets nowhere" {
  tab = open_made(blank, "Swing left, Unlay, Lay, Swing left")
  wind_to_the_end(tab)
  expect tab.value("Journey") == "4" and tab.texts(news)[0] == "Getting nowhere"
  for number in 1..=7 { expect track_on(tab, number + 1, 8) == ["{number}"] }
}

test "a loose piece stays where it lies" {
  tab = open_made(with_loose(blank, spot_at(12, 8), 0), unlaying_loop)
  step(tab, 2)
  expect tab.texts(roster)[5..] == ["6 hook", "7 loose"] and track_on(tab, 12, 8) == ["7"]
}

test "a loose piece that has joined the line is taken, in the shape that the driver saw" {
  tab = open_made(with_loose(with_bent_head(), spot_at(8, 8), 4), unlaying_loop)
  step(tab, 2)
  expect tab.texts(roster).last() == "7 hook"
  expect tab.texts(css(".lit")) == ["right curve", "rail behind"]
}

test "a line that starts out bent the wrong way is mended at the front" {
  set_time_limit(120s)
  tab = open_made(with_bent_head(), plain_loop)
  wind_to_the_end(tab)
  expect tab.texts(news)
    == ["Stranded on lap 8, card 3", "The line has run to the edge of the map."]
  arrive_with(tab, head_mending_loop)
  expect tab.is_visible("15 tiles on seven rails, with 10 cards. That’s par.")
  expect tab.texts(roster).last() == "7 aboard" and par_and_stars(tab) == ("par 10", 3)

  // The line reaches the station at the Lay of the last lap.
  tab.type("Journey", "{12 * 10 + 8}")
  expect tab.texts(news) == ["Lap 13, card 8", "Lay"]
  tab.click("Step")
  wait(1s)
  expect tab.texts(news)[0] == "The line is open"
}

test "a link carries Unlay, and withdrawing it takes the card, par and the link until an Undo" {
  set_time_limit(120s)
  maker = open_made(with_bent_head(), head_mending_loop)
  wind_to_the_end(maker)
  address = copied_link(maker)
  friend = open_tab(address, browser: "friend")
  expect par_and_stars(friend) == ("par 10", 0) and friend.texts(tray_cards).has("Unlay")
  arrive_with(friend, head_mending_loop)
  expect par_and_stars(friend) == ("par 10", 3)

  for (press, cards, standing) in [("Unlay", 9, ("no par", 0)), ("Undo", 10, ("par 10", 3))] {
    maker.click("Build")
    maker.click(press)
    maker.click("Loop")
    expect maker.count(loop_cards) == cards and par_and_stars(maker) == standing
    expect maker.is_enabled("Copy link") == (press == "Undo")
  }

  expect copied_link(maker) == address
}

test "a new blank landscape offers Unlay, just after Lay" {
  tab = open_tab("/")
  make_blank(tab)
  eight: List<Text> = ["Lift", "Swing left", "Swing right", "Flip", "Swap", "Lay", "Unlay", "Drive"]
  expect tab.texts(tray_cards) == eight
  tab.click("Build")
  expect tab.texts(css(".offers label"))[..8] == eight and tab.is_checked("Unlay")
}

test "a copy of one of the twelve has Unlay only once it's offered, and the original never does" {
  tab = open_with("home", solution("home"))
  seven = tab.texts(tray_cards)
  expect seven.size == 7 and not seven.has("Unlay")
  tab.click("Workshop")
  tab.click("Copy “The Long Way Home”")
  tab.click("Loop")
  expect tab.texts(tray_cards) == seven
  tab.click("Build")
  tab.click("Unlay")
  tab.click("Loop")
  expect tab.count(tray_cards) == 8
  go_to_level(tab, 12)
  expect tab.texts(tray_cards) == seven
}
