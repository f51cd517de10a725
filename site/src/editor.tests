import test_tabs { css, open_tab, wait }

with test_tabs

const names = css(".ticket b")

test "cards are added at the end, removed and renumbered" {
  tab = open_tab("/")
  tab.click("Add Drive")
  tab.click("Add Drive")
  tab.click("Remove card 2")
  expect tab.texts(names) == ["Lift", "Lay", "Drive", "Drive"]
  expect tab.texts(css(".position")) == ["1", "2", "3", "4"]
  expect tab.is_visible("4 cards · par 5")
}

test "a card is dragged to a new place, and is played there" {
  tab = open_tab("/")
  tab.click("Add Drive")
  tab.drag(css(".ticket b", text: "Drive"), css(".ticket b", text: "Lift"))
  wait(1s)
  expect tab.texts(names) == ["Drive", "Lift", "Swing left", "Lay"]
  tab.click("Step")
  wait(1s)
  expect tab.texts(css("[aria-current=step] b")) == ["Drive"]
}

test "an empty loop can't be run, and clearing can be undone and redone" {
  tab = open_tab("/")
  tab.click("Clear the loop")
  expect tab.is_visible("The loop is empty. Pick a card below to start it.")
  expect tab.is_disabled("Run") and tab.is_disabled("Step")
  tab.click("Undo")
  expect tab.texts(names) == ["Lift", "Swing left", "Lay"] and tab.is_disabled("Undo")
  tab.click("Redo")
  expect tab.count(names) == 0
}

test "a full loop takes no more cards" {
  tab = open_tab("/")
  for _ in 3..14 { tab.click("Add Drive") }
  expect tab.is_disabled("Add Lift") and tab.is_visible("A loop holds 14 cards at most.")
  tab.click("Remove card 14")
  expect not tab.is_disabled("Add Lift")
}

test "an edit during a run sends the engine back to the start" {
  tab = open_tab("/")
  tab.click("Add Drive")
  tab.click("Run")
  wait(1s)
  expect tab.texts(css("[aria-current=step] b")) == ["Lay"]
  tab.click(each("Remove card 1", "Add Lay", "Undo", "Clear the loop"))
  wait(1s)
  expect tab.value("Journey") == "0" and tab.count(css("[aria-current=step]")) == 0
  expect tab.texts(css(".on-ground")) == ["1", "2", "3", "4", "5", "6", "7"]
}

test "a redo sends the engine back to the start too, and is saved" {
  tab = open_tab("/")
  tab.click("Add Drive")
  tab.click("Undo")
  tab.type("Journey", "2")
  tab.click("Redo")
  expect tab.value("Journey") == "0"
  tab.reload()
  expect tab.texts(names) == ["Lift", "Swing left", "Lay", "Drive"]
}

test "picking the landscape or the condition that's already picked changes nothing" {
  tab = open_tab("/")
  tab.click(css(".halt", text: "5"))
  tab.type("Journey", "2")
  tab.click(css(".halt", text: "5"))
  tab.type("When to play card 1", "always")
  tab.fire_event("When to play card 1", "change")
  expect tab.value("Journey") == "2" and tab.is_disabled("Undo")
}
