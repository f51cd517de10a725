// What the player can see without scrolling. These need layout, so they run in Chromium.
import test_tabs { BoundingBox, BrowserTab, css, wait }
import ./helpers { open_with, run_to_the_end }

with test_tabs

const laptop = BoundingBox { x: 0.0, y: 0.0, width: 1366.0, height: 650.0 }

const stranded_on_11 =
  "Lift, Swing left, Lay, Swing left, Drive, Lift, Flip, Swing left, Lay, Swing left, Lay"

fn fit(tab: BrowserTab, window: BoundingBox) {
  tab.resize(window.width.to_int_clamped(0, 9999), window.height.to_int_clamped(0, 9999))
}

// The browser scrolls by whole pixels, so an edge may be out by a part of one.
fn is_within(box: BoundingBox, frame: BoundingBox) -> Bool {
  box.x > frame.x - 1.0
    and box.y > frame.y - 1.0
    and box.x + box.width < frame.x + frame.width + 1.0
    and box.y + box.height < frame.y + frame.height + 1.0
}

fn shows_card(tab: BrowserTab, number: Int, window: BoundingBox) -> Bool {
  box = tab.bounding_box(css(".rack li:nth-child({number}) .ticket"))
  is_within(box, window)
    and is_within(box, tab.bounding_box(css(".rack")))
    and [".landscape", ".controls"].all(cover => not box.overlaps(tab.bounding_box(css(cover))))
}

test "the card that strands the engine comes into view, and so does the first after a step" {
  set_time_limit(120s)
  tab = open_with("fog", stranded_on_11)
  fit(tab, laptop)
  expect not shows_card(tab, 11, laptop)
  run_to_the_end(tab)
  expect tab.is_visible("Stranded on lap 1, card 11") and shows_card(tab, 11, laptop)
  tab.click("Rewind")
  tab.click("Step")
  wait(1s)
  expect shows_card(tab, 1, laptop)
}
