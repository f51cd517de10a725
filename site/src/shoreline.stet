// Turns tiles of water into smooth outlines, so that a pond doesn't look like a honeycomb.
import ./grid { Heading, Tile, turned }
import ./land { Land }
import ./level { columns, rows }
import ./plane { Point, center, polar, scatter }

// An edge of a wet tile that faces dry land.
data Bank { tile: Tile, facing: Heading }

// An SVG path round all of the water.
pub fn outline(land: Land) -> Text {
  shores(wet_tiles(land)).map(shore => smooth(shore.map(waterline))).join(" ")
}

// Water at the map's edge carries on past it, so that a river runs out of the picture.
fn wet_tiles(land: Land) -> Set<Tile> {
  var wet = Set<Tile>()
  for row in -2..rows + 2 {
    for column in -2..columns + 2 {
      nearest = Tile.at(column.clamp(0, columns - 1), row.clamp(0, rows - 1))
      if land.at(nearest) is :water | :bridge { wet.add(Tile.at(column, row)) }
    }
  }

  wet
}

fn shores(wet: Set<Tile>) -> List<List<Bank>> {
  var found = List<List<Bank>>(), walked = Set<Bank>()
  for tile in wet {
    for facing in 0..6 {
      if wet.has(tile.neighbor(facing)) { continue }
      var shore = List<Bank>(), bank = Bank { tile, facing }
      while not walked.has(bank) {
        walked.add(bank)
        shore.push(bank)
        bank = next_clockwise(bank, wet)
      }

      if not shore.is_empty() { found.push(shore) }
    }
  }

  found
}

fn next_clockwise(bank: Bank, wet: Set<Tile>) -> Bank {
  onward = bank.tile.neighbor(turned(bank.facing, 1))
  if wet.has(onward) {
    Bank { tile: onward, facing: turned(bank.facing, -1) }
  } else {
    Bank { tile: bank.tile, facing: turned(bank.facing, 1) }
  }
}

fn waterline(bank: Bank) -> Point {
  center(bank.tile) + polar(17.0 + 14.0 * scatter(bank.tile, bank.facing), 60.0 * F64(bank.facing))
}

fn smooth(points: [Point]) -> Text {
  var path = "M {((points[points.size - 1] + points[0]) / 2.0).svg()}"
  for i, point in points {
    path += " Q {point.svg()} {((point + points[(i + 1) % points.size]) / 2.0).svg()}"
  }

  path + " Z"
}
