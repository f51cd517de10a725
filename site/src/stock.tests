import test_tabs { css, open_tab }
import ./helpers { open_with }

test "facing east, a left curve arcs up the screen and a right curve arcs down it" {
  expect lengthwise(:left, 0.0) == "M -26.0 -7.0 A 52.0 52.0 0 0 0 26.0 -7.0"
  expect lengthwise(:right, 0.0) == "M -26.0 7.0 A 52.0 52.0 0 0 1 26.0 7.0"
}

test "each piece on the map has its own shape, and points the way that it lies" with test_tabs {
  tab = open_tab("/")

  // The meadow's line runs east, bends to the northeast and bends back.
  for (number, shape, degrees) in [
    (2, Shape.straight, 0),
    (3, Shape.left, -30),
    (4, Shape.straight, 300),
    (5, Shape.right, 330),
  ] {
    sleepers = css(".on-ground > [transform^='rotate({degrees}.0)'] .piece-{number}")
    expect tab.attribute(sleepers, "d") == lengthwise(shape, 0.0)
  }
}

test "the footprint bends as the piece on the hook does" with test_tabs {
  tab = open_with("trestle", "Lift, Flip")
  for (steps, shape) in [("1", Shape.left), ("2", Shape.right)] {
    tab.type("Journey", steps)
    expect tab.attribute(css(".footprint"), "d")?.starts_with(lengthwise(shape, -8.0)) == true
  }
}
