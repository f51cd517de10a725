import test_tabs
import ./helpers { open_with, run_to_the_end, solution }

test "the sound starts off, and a crossing plays through with it on" with test_tabs {
  tab = open_with("spare", solution("spare"))
  tab.click("Turn the sound on")
  run_to_the_end(tab)
  expect tab.is_visible("Next landscape")
  tab.click("Turn the sound off")
  expect tab.is_visible("Turn the sound on")
}
