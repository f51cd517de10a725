import test_tabs { css, open_tab, wait }
import ./atlas { levels }
import ./helpers {
  card_names, go_to_level, loop_of, news_body, news_heading, open_levels_stars, open_logbook,
  open_title, open_with, roster, run_to_the_end, shown_loop, solution, wind_to_the_end,
}
import ./logbook { Logbook }

with test_tabs

test "the example in README.md runs as it's shown" {
  tab = open_tab("/")
  expect tab.texts(open_title) == ["Open Meadow"]
  expect shown_loop(tab) == loop_of("Lift, Swing left, Lay")
  tab.click("Run")
  wait(3s)
  expect tab.texts(news_heading) == ["Stranded on lap 2, card 1"]
  for press in ["Add Swing left", "Add Drive"] { tab.click(press) }
  run_to_the_end(tab)
  expect tab.has_text(news_heading, "Arrived at Little Sleeper")
  expect tab.texts(news_body) == ["17 tiles on seven rails, with 5 cards. That’s par."]
  expect open_levels_stars(tab) == "3 of 3 stars"
}

test "a newcomer finishes the first loop, crosses the meadow and goes on" {
  tab = open_tab("/")
  tab.click("Add Swing left")
  tab.click("Add Drive")
  expect open_levels_stars(tab) == "0 of 3 stars"
  always(() => tab.count(css(".piece")) == 7 and tab.count(roster) == 7, () => run_to_the_end(tab))
  expect tab.is_visible("17 tiles on seven rails, with 5 cards. That’s par.")
  expect tab.attribute(css(".engine"), "transform")?.starts_with("translate(1080.0 207.8)") == true
  expect open_levels_stars(tab) == "3 of 3 stars"

  tab.click("Next landscape")
  expect tab.texts(open_title) == ["The Hedgerow"] and tab.is_disabled("Undo")
  expect open_levels_stars(tab) == "0 of 3 stars"
  run_to_the_end(tab)
  expect tab.is_visible("A tree blocks the crane on that side.")
  expect open_levels_stars(tab) == "0 of 3 stars"
}

test "every landscape can be played through to its station" {
  set_time_limit(120s)
  level = levels[each(0..levels.size)]
  tab = open_with(level.id, solution(level.id))
  run_to_the_end(tab)
  expect tab.has_text(news_heading, "Arrived at {level.station_name}")
}

test "a longer loop earns fewer stars, but doesn't spoil the record" {
  (swings, stars) = each((2, "2 of 3 stars"), (4, "1 of 3 stars"))
  tab = open_with("meadow", solution("meadow"))
  run_to_the_end(tab)
  for _ in 0..swings { tab.click("Add Swing right") }
  run_to_the_end(tab)
  expect tab.is_visible("17 tiles on seven rails, with {5 + swings} cards. It can be done with 5.")
  expect tab.attribute(css(".news .stars"), "aria-label") == stars
  tab.reload()
  expect open_levels_stars(tab) == "3 of 3 stars"
}

test "a loop that's one card under par is told that it beats par" {
  (level_id, cards) = each(
    (
      "causeway",
      "Lift, Swing right, Drive unless tree on right, Lay if straight, Swing left, Swap if dead end",
    ),
    (
      "trestle",
      "Lift unless dead end, Flip, Swing right unless tree on right, Lay unless dead end, Drive unless tree on left, Swing right",
    ),
  )
  tab = open_with(level_id, cards)
  wind_to_the_end(tab)
  expect tab.is_visible("6 cards · par 7")
  expect tab.texts(news_body)[0].ends_with("with 6 cards. That beats par!")
  expect open_levels_stars(tab) == "3 of 3 stars"
}

test "a loop that's two cards under par beats it too" {
  (level_id, cards) = each(
    (
      "orchard",
      "Lift unless right curve, Swing right unless tree on right, Drive unless left curve, Lay unless tree on right, Swing right unless right curve",
    ),
    (
      "woods",
      "Drive if tree on left, Drive unless rail behind, Lift unless tree on left, Swing left unless tree on left, Lay unless tree on left, Swing left unless tree on left",
    ),
    (
      "home",
      "Lift unless tree on right, Swing right unless tree on right, Drive unless dead end, Flip if dead end, Swap if dead end, Lay unless tree on right, Swing right unless tree on right",
    ),
  )
  tab = open_with(level_id, cards)
  wind_to_the_end(tab)
  count = tab.count(card_names)
  expect tab.is_visible("{count} cards · par {count + 2}")
  expect tab.texts(news_body)[0].ends_with("with {count} cards. That beats par!")
}

test "a loop that's one card over par is told what par is, and lights two stars" {
  tab = open_with("horseshoe", solution("horseshoe") + ", Flip if straight")
  wind_to_the_end(tab)
  expect tab.texts(news_body)[0].ends_with("with 7 cards. It can be done with 6.")
  expect tab.count(css(".news .earned")) == 2
  expect open_levels_stars(tab) == "2 of 3 stars"
}

test "a condition is picked on its card, is kept, and skips the card when it doesn't hold" {
  tab = open_with("horseshoe", "Lift, Flip, Swing left, Lay, Swing left, Drive")
  tab.type("When to play card 2", "if left curve")
  tab.reload()
  expect tab.value("When to play card 2") == "if left curve"
  tab.type("Journey", "2")
  expect tab.is_visible("Skipped: Flip if left curve") and tab.texts(css(".skipped b")) == ["Flip"]
  tab.type("Journey", "8")
  expect tab.count(css(".skipped")) == 0
  expect tab.attribute(css(".roster .apart svg"), "aria-label") == "right curve"
}

test "each level keeps its own loop, and leaving one stops its run" {
  tab = open_tab("/")
  tab.click("Add Drive")
  tab.click("Add Lift")
  tab.click("Undo")
  tab.click("Hint")
  expect tab.is_visible(levels[0].hint)
  tab.click("Run")
  wait(1s)
  go_to_level(tab, 4)
  wait(1s)
  expect tab.is_visible("Ready to leave") and tab.count(css(".clue")) == 0
  expect tab.texts(css(".roster .apart")) == ["7 aboard"] and tab.texts(css(".on-deck")) == ["7"]
  tab.reload()
  expect tab.texts(open_title) == ["The Spare"] and tab.count(card_names) == 5
  go_to_level(tab, 1)
  expect tab.texts(card_names) == ["Lift", "Swing left", "Lay", "Drive"]
}

test "the last landscape leads back to one that was passed over, if there is one" {
  skipped = each("marsh", "")
  var book = Logbook { open: "home" }
  for level in levels.filter(it => it.id != skipped) { book.best[level.id] = 14 }
  expect book.keep_loop(levels[11], loop_of(solution("home")), [])
  tab = open_logbook(book)
  run_to_the_end(tab)
  expect tab.is_visible("You’ve crossed them all!") == skipped.is_empty()
  if skipped.is_empty() { return }
  tab.click("Next landscape")
  expect tab.texts(open_title) == ["Reed Marsh"]
}

test "a second tab neither disturbs a run nor loses its result" {
  first = open_with("meadow", solution("meadow"))
  second = open_tab("/")
  first.set_frame_rate(10)
  first.click("10×")
  first.click("Run")
  second.click("Clear the loop")
  wait(10s)
  second.click("Add Drive")
  expect first.is_visible("Next landscape")
  first.reload()
  expect open_levels_stars(first) == "3 of 3 stars"
}

test "a tab that was left open doesn't save its old loop over another tab's work" {
  forgotten = open_tab("/")
  forgotten.click("Add Lift")
  busy = open_tab("/")
  busy.click("Remove card 4")
  busy.click("Add Swing left")
  busy.click("Add Drive")
  forgotten.press("ctrl+z")
  busy.reload()
  expect busy.texts(card_names) == ["Lift", "Swing left", "Lay", "Swing left", "Drive"]
}

test "on a phone, the map and Run stay in sight while the loop is edited" {
  tab = open_with("home", solution("home"))
  tab.resize(360, 740)
  tab.click("Add Drive")
  expect tab.count(card_names) == 10 and not tab.overflows_horizontally(css("html"))
  for target in [css(".landscape"), css(".run")] {
    box = tab.bounding_box(target)
    expect box.y >= 0.0 and box.y + box.height <= 740.0
  }
}

test "in a narrow window, Shift+Tab doesn't leave the focus on a card that's under the map" {
  tab = open_with("home", solution("home"))
  tab.resize(600, 800)
  tab.focus("Add Lift")
  for _ in 0..24 { tab.press("shift+tab") }
  expect tab.is_focused(css(".rack li:nth-child(2) > button"))
  expect not tab.bounding_box(css(":focus")).overlaps(tab.bounding_box(css(".landscape")))
}

test "whatever the window's shape, each control that Tab reaches is in plain sight" {
  set_time_limit(120s)
  (width, height) = each((360, 740), (800, 900), (844, 390), (1366, 768))
  tab = open_with("home", solution("home"))
  wind_to_the_end(tab)
  tab.resize(width, height)
  tab.focus("Hint")
  for (key, last) in [("tab", "Add Drive"), ("shift+tab", "Hint")] {
    while not tab.is_focused(last) {
      tab.press(key)
      if tab.count(css(":is(button, select, input):focus")) == 0 { continue }
      box = tab.bounding_box(css(":focus"))
      expect box.y >= 0.0 and box.y + box.height <= F64(height) + 1.0
      for cover in [".landscape", ".controls"] {
        expect tab.count(css("{cover} :focus")) == 1
          or not box.overlaps(tab.bounding_box(css(cover)))
      }
    }
  }
}

test "pressing things at random never breaks the page" {
  set_time_limit(120s)
  tab = open_with(each("trestle", "home"), solution("home"))
  tab.set_frame_rate(10)
  tab.run_random_steps(60)
  expect tab.count(css(".piece")) == 7
}
