import ./atlas { levels }
import ./design { Design, blank }
import ./helpers { spot_at }

fn is_below(level: Level) -> Bool {
  Signboard(level).post.y > center(level.land.tiles_of(:station)[0]).y
}

fn side(design: Design) -> Text {
  if is_below(design.level("mine", none)) { "below" } else { "above" }
}

test "the sign goes where it hides least, and otherwise away from the line, but stays on the map" {
  var design = copy blank
  expect side(design) == "above"
  design.paint(spot_at(19, 7), :house)
  expect side(design) == "below"
  design.paint(spot_at(21, 9), :tree)
  expect side(design) == "above"
  for (column, row, expected) in [
    (10, 1, "below"), (10, 15, "above"), (12, 12, "below"), (12, 4, "above"),
  ] {
    design.move_station(spot_at(column, row))
    expect side(design) == expected
  }
}

test "every ten letters take in one more tile on each side" {
  (letters, reach) = each((9, 1), (10, 2), (19, 2), (20, 3), (30, 4))
  for away in -5..=5 {
    var design = Design { ..blank, station: spot_at(12, 8), station_name: "n".repeat(letters) }
    design.paint(spot_at(12 + away, 7), :house)
    expect (side(design) == "below") == (away.abs() <= reach)
  }
}

test "three of the twelve have their signs below" {
  expect levels.filter(is_below).map(level => level.title)
    == ["The Spare", "Horseshoe Lake", "The Long Way Home"]
}
