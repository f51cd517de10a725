// What earlier builds saved and sent, starting with one from before there was an Unlay card. The
// texts were taken from those builds, so they mustn't be made afresh from today's types.
import json
import test_tabs { BrowserTab, css, open_tab }
import ./design { blank }
import ./helpers {
  all_saved, card_names, copied_link, go_to_level, link_to, listed, loop_cards, make_titled,
  open_listed, par_and_stars, plain_loop, roster, saved_shelf, stars_on_the_twelve, tray_cards,
  unbundled, wind_to_the_end,
}

with test_tabs

// A maker crossed a blank landscape with the plain loop, and a friend opened its link and crossed
// it too.
const old_link = "/#gv4-teGK4gYtDmwtXGvEgoCQl5-lwEnJ0fN5OwE"
  + "A".repeat(419)
  + "DAiylNTmV3IGxhbmRzY2FwZYJdiHjVAILfJ3VZAQeC3yd1WRMHZ8C4oMC4oMC4oMC4oMC4oMC4oMC4oEhOZXcgSG"
  + "FsdGfAuKDAhn3AYRHAlBvAiW_AJkDA_J8DZ8C7rMCdFcBtuMCxpsCj48CFPMDZ-aUCrCib6sDSyMC7rMDSyMCdFcDSyMCFPMDSyMCdFcDSyMDZ-ap41P0"

const old_actions = `["lift","swing_left","swing_right","flip","swap","lay","drive"]`

const old_design = `{"title":"New landscape","station_name":"New Halt","chart":[`
  + "0,".repeat(314)
  + `0],"station":{"column":19,"row":7},"rear":{"spot":{"column":1,"row":7},"heading":0},`
  + `"shapes":["straight","straight","straight","straight","straight","straight","straight"],`
  + `"engine_at":3,"seventh":"in_line",`
  + `"actions":`
  + old_actions
  + `,`
  + `"signs":["straight","left_curve","right_curve","dead_end","tree_left","tree_right",`
  + `"rail_behind"]}`

const old_loop = `[{"action":"lift","condition":"always"},`
  + `{"action":"swing_left","condition":"always"},{"action":"lay","condition":"always"},`
  + `{"action":"swing_left","condition":"always"},{"action":"drive","condition":"always"}]`

const makers_entry = `"design":` + old_design + `,"cards":` + old_loop + `,"best":` + old_loop
const friends_entry = makers_entry + `,"senders_loop":` + old_loop

fn old_shelf(entry: Str) -> Text { `{"landscapes":{"old":{` + entry + `}}}` }

fn open_old(entry: Str, browser: Str) -> BrowserTab {
  tab = open_tab("/", browser: browser)
  tab.store(:local, "shelf", old_shelf(entry))
  tab.store(:local, "logbook", `{"open":"old","loops":{},"best":{},"best_loops":{}}`)
  tab.reload()
  tab
}

const seven_cards: List<Text> = [
  "Lift", "Swing left", "Swing right", "Flip", "Swap", "Lay", "Drive",
]

test "an old landscape opens with the same cards, par, loop and stars" {
  tab = open_old(each(makers_entry, friends_entry), "tab")
  expect tab.texts(tray_cards) == seven_cards and par_and_stars(tab) == ("par 5", 3)
  expect tab.texts(card_names) == ["Lift", "Swing left", "Lay", "Swing left", "Drive"]
  wind_to_the_end(tab)
  expect tab.is_visible("15 tiles on seven rails, with 5 cards. That’s par.")
}

test "an old link opens the landscape that it gave before, or else adds it as it was" {
  friend = open_old(friends_entry, "friend")
  before = saved_shelf(friend)
  go_to_level(friend, 2)
  friend.visit(old_link)
  expect par_and_stars(friend) == ("par 5", 3) and listed(friend) == ["New landscape, par 5"]
  expect saved_shelf(friend) == before

  third = open_tab(old_link, browser: "third")
  expect par_and_stars(third) == ("par 5", 0) and third.texts(tray_cards) == seven_cards
}

// A design's offers have to be in the order of the cards, and Unlay went into the middle of that.
test "every choice of cards that could be saved is still read as it was" {
  names = json.decode<List<Text>>(old_actions)
  for choice in 1..128 {
    var chosen = List<Text>()
    for i, name in names {
      if (choice >> i) % 2 == 1 { chosen.push(name) }
    }

    kept = unbundled(old_shelf(makers_entry.replace(old_actions, json.encode(chosen))))
    expect kept.landscapes.get("old")?.design.actions.map(action => Text(action.name)) == chosen
  }
}

test "offering Unlay on an old landscape keeps its par, and its link gives a second landscape" {
  maker = open_old(makers_entry, "maker")
  expect copied_link(maker) == old_link
  maker.click("Build")
  maker.click("Unlay")
  maker.click("Loop")
  expect par_and_stars(maker) == ("par 5", 3)

  friend = open_old(friends_entry, "friend")
  friend.visit(copied_link(maker))
  expect friend.count(tray_cards) == 8 and par_and_stars(friend) == ("par 5", 0)
  expect listed(friend) == ["New landscape, par 5", "New landscape, par 5"]
}

test "an old logbook and shelf open as they were, and an old landscape that's deleted stays so" {
  set_time_limit(120s)
  unlaying =
    `[{"action":"swing_left","condition":"always"},{"action":"unlay","condition":"always"}]`
  offering = old_design.replace(`"lay",`, `"lay","unlay",`)
  received = `"design":` + offering + `,"cards":` + unlaying + `,"senders_loop":` + old_loop
  shelf = `{"landscapes":{"made":{` + makers_entry + `},"got":{` + received + `}}}`
  tab = open_tab("/")
  tab.store(:local, "shelf", shelf)
  tab.store(:local, "logbook", `{"open":"made","loops":{},"best":{"meadow":7},"best_loops":{}}`)
  tab.reload()
  expect tab.count(stars_on_the_twelve) == 2
  expect par_and_stars(tab) == ("par 5", 3) and tab.count(loop_cards) == 5
  tab.visit(link_to(blank, plain_loop))
  expect par_and_stars(tab) == ("par 5", 0) and tab.texts(card_names) == ["Swing left", "Unlay"]
  expect listed(tab).size == 2 and tab.stored(:local, "shelf") == shelf

  // What's changed stays where an earlier build can read it.
  tab.click("Add Lay")
  tab.click("Workshop")
  tab.click(css("[aria-label='Made by you'] .icon"))
  tab.click("Delete")
  tab.reload()
  expect listed(tab).size == 1 and tab.texts(card_names) == ["Swing left", "Unlay", "Lay"]
  left = unbundled(tab.stored(:local, "shelf") else panic("it's gone")).landscapes
  expect left.keys() == ["got"] and left.values()[0].cards.size == 3
}

// The rest is from the first build that gave each landscape a key of its own.
fn keyed_entry(title: Str) -> Text {
  entry =
    makers_entry.replace("New landscape", title).replace(`"lay","drive"`, `"lay","unlay","drive"`)
  "\{{entry}}"
}

test "what was made, deleted, damaged and dismissed under its own key opens as it was" {
  set_time_limit(120s)
  one = "000000-6710f3b8-e556-41bf-a378-bdfb1a4e904f"
  two = "000001-94b28e9e-05d0-425e-b687-b1317acc4af0"
  three = "000002-23142b47-1385-492b-901d-f68ea2f791bd"
  damaged = keyed_entry("Three").replace(`"flip"`, `"hoist"`)
  tab = open_tab("/")
  tab.store(:local, "landscape/{one}", keyed_entry("One"))
  tab.store(:local, "deleted/{two}", "")
  tab.store(:local, "landscape/{three}", damaged)
  tab.store(:local, "unread/{three}", damaged)
  tab.store(:local, "dismissed/unread/{three}", "")
  tab.store(:local, "logbook", `{"open":"` + three + `","loops":{},"best":{},"best_loops":{}}`)
  before = all_saved(tab)
  tab.reload()
  expect tab.count(css(".alert")) == 0 and listed(tab) == ["One, par 5"]
  expect all_saved(tab) == before

  make_titled(tab, "Four")
  expect listed(tab) == ["One, par 5", "Four, no par"]
  tab.reload()
  expect listed(tab) == ["One, par 5", "Four, no par"]
  tab.click("Workshop")
  expect tab.is_visible("2 of 30 kept") and tab.stored(:local, "landscape/{three}") == damaged
}

// These follow the chart, for a blank landscape with piece 7 aboard, or loose at (12, 8) facing
// west.
const aboard_link_end = "DAvhJNTmV3IGxhbmRzY2FwZYJdiHjVAILfJ3VZAQeC3yd1WRMHZ8C4oMC4oMC4oMC4oMC4oMC4oMC4oEhOZXcgSGFsdGfAuKDAhn3AYRHAlBvAiW_AJkDA_J8DaMC7rMCdFcBtuMCxpsCj48CFPMA52cDZ-aUCrCib6sDSyMC7rMDSyMCdFcDSyMCFPMDSyMCdFcDSyMDZ-ezJUVg"
const loose_link_end = "DBsVKCXYh41QOC3yd1WQsHTU5ldyBsYW5kc2NhcGWCXYh41QCC3yd1WQEHgt8ndVkTB2fAuKDAuKDAuKDAuKDAuKDAuKDAuKBITmV3IEhhbHRnwLigwIZ9wGERwJQbwIlvwCZAwPyfA2jAu6zAnRXAbbjAsabAo-PAhTzAOdnA2fmlAqwom-rA0sjAu6zA0sjAnRXA0sjAhTzA0sjAnRXA0sjA2fkqlXrw"

test "wherever piece 7 starts, an old landscape opens and gives the link that it gave" {
  (seventh, note, link_end) = each(
    (`"aboard"`, "7 aboard", aboard_link_end),
    (`{"loose":{"spot":{"column":11,"row":7},"heading":3}}`, "7 loose", loose_link_end),
  )
  tab = open_tab("/")
  tab.store(:local, "landscape/old", keyed_entry("New landscape").replace(`"in_line"`, seventh))
  open_listed(tab, "New landscape")
  expect tab.texts(roster).last() == note
  expect copied_link(tab)
    == "/#gv4-teGK4gYtDmwtXGvEgoCQl5-lwEnJ0fN5OwE" + "A".repeat(419) + link_end
}
