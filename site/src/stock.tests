test "facing east, a left curve arcs up the screen and a right curve arcs down it" {
  expect lengthwise(:left, 0.0) == "M -26.0 -7.0 A 52.0 52.0 0 0 0 26.0 -7.0"
  expect lengthwise(:right, 0.0) == "M -26.0 7.0 A 52.0 52.0 0 0 1 26.0 7.0"
}
