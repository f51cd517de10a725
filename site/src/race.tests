// Tabs that save at the same moment. A browser takes a few milliseconds to tell one tab of
// another's save, so here each tab has a browser of its own, and their saves are merged afterward.
import test_tabs { BrowserTab, css, open_tab }
import ./design { Design, blank }
import ./helpers {
  all_saved, bundled, delete_listed, link_to, listed, make_titled, open_listed, open_title,
  par_and_stars, plain_loop,
}
import ./shelf { Shelf }

with test_tabs

fn open_apart(count: Int) -> List<BrowserTab> {
  List.filled_by(count, i => open_tab("/", browser: "browser {i}"))
}

fn store_all(tab: BrowserTab, wanted: Map<Text, Text>) {
  had = all_saved(tab)
  for name in Set.of(had.keys() + wanted.keys()) {
    if had.get(name) != wanted.get(name) { tab.store(:local, name, wanted.get(name)) }
  }
}

// No tab knows of the others' saves until these steps end. Under each key, the last tab's wins.
fn at_once(tabs: [BrowserTab], steps: fn()) {
  before = all_saved(tabs[0])
  steps()
  var merged = copy before
  for tab in tabs {
    after = all_saved(tab)
    merged.retain((name, _) => after.has(name) or not before.has(name))
    for name, text in after {
      if before.get(name) != text { merged[name] = text }
    }
  }

  for tab in tabs { store_all(tab, merged) }
}

fn receive(tab: BrowserTab, title: Str) {
  tab.visit(link_to(Design { ..blank, title }, plain_loop))
}

test "links that are opened together are all kept, and one that's deleted stays deleted" {
  set_time_limit(120s)
  titles: List<Text> = ["One", "Two", "Three"]
  tabs = open_apart(4)
  at_once(tabs, () => for i, title in titles { receive(tabs[i], title) })
  for i, title in titles {
    expect tabs[i].texts(open_title) == [title] and not tabs[i].screen().contains("deleted")
    expect par_and_stars(tabs[i]) == ("par 5", 0)
  }

  expect listed(tabs[3]).sorted() == ["One, par 5", "Three, par 5", "Two, par 5"]
  tabs[3].click("Workshop")
  expect tabs[3].count(css("[aria-label=Received] li")) == 3
  tabs[3].click("Close")
  at_once(tabs, () => delete_listed(tabs[3], "Two"))
  expect tabs[1].texts(open_title) == ["Open Meadow"]
  expect tabs[1].is_visible("Another tab has deleted “Two”.")
  for tab in tabs {
    tab.reload()
    expect listed(tab).sorted() == ["One, par 5", "Three, par 5"]
  }
}

test "tabs that race for the last place, with one link, each keep theirs" {
  set_time_limit(120s)
  var nearly_full = Shelf {}
  for number in 1..=29 { nearly_full.add("{number}", blank) }
  tabs = open_apart(2)
  for tab in tabs { tab.store(:local, "shelf", bundled(nearly_full)) }
  at_once(tabs, () => for tab in tabs { receive(tab, "Last") })
  for tab in tabs {
    expect tab.texts(open_title) == ["Last"] and listed(tab)[29..] == ["Last, par 5", "Last, par 5"]
  }

  receive(tabs[0], "Another")
  expect tabs[0].has_text(css("body"), "There’s room for 30 landscapes.")
  expect listed(tabs[0]).size == 31
}

type Deed = make | receive | rename(id: Text) | delete(id: Text)

const deeds: List<Deed> = [
  :make, :receive, :rename("Old"), :rename("New"), :delete("Old"), :delete("New"),
]

fn act(tab: BrowserTab, deed: Deed, title: Str) {
  match deed {
    :make => make_titled(tab, title)
    :receive => receive(tab, title)
    :rename(id) => {
      open_listed(tab, id)
      tab.click("Build")
      tab.type("Title", title)
    }
    :delete(id) => delete_listed(tab, id)
  }
}

// The model has each landscape's row in the list.
fn act_on_model(edit rows: Map<Text, Text>, deed: Deed, title: Str) {
  match deed {
    :make => rows[title] = "{title}, no par"
    :receive => rows[title] = "{title}, par 5"
    :rename(id) => if rows.has(id) { rows[id] = "{title}, no par" }
    :delete(id) => _ = rows.swap_remove(id)
  }
}

// Old was saved by an earlier build, and New by this one.
test "whatever two tabs do at once, the workshop is as if they had taken turns" {
  set_time_limit(120s)
  tabs = open_apart(2)
  var earlier = Shelf {}
  earlier.add("old", Design { ..blank, title: "Old" })
  tabs[0].store(:local, "shelf", bundled(earlier))
  make_titled(tabs[0], "New")
  start = all_saved(tabs[0])
  first = deeds[each(0..deeds.size)]
  for second in deeds {
    for tab in tabs {
      store_all(tab, start)
      tab.reload()
    }

    var rows = Map.of(["Old", "New"], id => (Text(id), "{id}, no par"))
    turns = [(tabs[0], first, "First"), (tabs[1], second, "Second")]
    at_once(tabs, () => for (tab, deed, title) in turns { act(tab, deed, title) })
    for (_, deed, title) in turns { act_on_model(edit rows, deed, title) }
    for (tab, deed, title) in turns {
      expect listed(tab).sorted() == rows.values().sorted()
      if deed is :make | :receive { expect tab.texts(open_title) == [title] }
    }
  }
}
