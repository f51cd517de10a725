import ./track { Joint, Piece, Shape, Side }

test "pieces that the rules join are drawn end to end, with no kink" {
  piece = Piece { number: 1, shape: each(Shape.straight, Shape.left, Shape.right) }
  laid = Laid { piece, entry: Joint { tile: Tile.at(4, 3), heading: each(0..6) } }
  end = along(laid, 1.0)
  next = along(Laid { piece, entry: laid.exit() }, 0.0)
  expect (end.at - next.at).length() < 0.001
  expect end.degrees.floor_mod(360.0) == next.degrees
}

test "a reversed piece is drawn in the same place" {
  piece = Piece { number: 1, shape: each(Shape.straight, Shape.left, Shape.right) }
  laid = Laid { piece, entry: Joint { tile: Tile.at(4, 3), heading: each(0..6) } }
  expect (along(laid, 0.25).at - along(laid.reversed(), 0.75).at).length() < 0.001
}

test "the tiles beside a piece are drawn on that side of it, whichever way it faces" {
  piece = Piece { number: 1, shape: each(Shape.straight, Shape.left, Shape.right) }
  laid = Laid { piece, entry: Joint { tile: Tile.at(4, 3), heading: each(0..6) } }
  engine = middle(laid)
  for side in [Side.left, Side.right] {
    for tile in laid.beside(side) {
      bearing = ((center(tile) - engine.at).degrees() - engine.degrees).floor_mod(360.0)
      expect (bearing < 180.0) == (side == :right)
    }
  }
}

test "a point is in the tile whose hexagon is drawn round it" (q: i8, r: i8, degrees: u8) {
  tile = Tile { q, r }
  expect tile_at(center(tile) + polar(29.9, 1.5 * F64(degrees))) == tile
  expect tile_at(center(tile) + polar(34.0, 30.0 + 60.0 * F64(degrees))) == tile
  expect tile_at(center(tile) + polar(30.1, 60.0 * F64(degrees))) == tile.neighbor(degrees % 6)
}

fn at(x: F64, y: F64) -> Point { Point { x, y } }

test "a way is clipped to the part of it that's in an area" {
  area = Area { top_left: at(0.0, 0.0), bottom_right: at(8.0, 4.0) }
  (inside, edge, outside) = (at(2.0, 2.0), at(8.0, 2.0), at(18.0, 2.0))
  expect area.clip(inside, inside) == (inside, inside) and area.clip(outside, outside) is none
  expect area.clip(inside, outside) == (inside, edge)
  expect area.clip(outside, inside) == (edge, inside)

  // The first cuts across a corner, and the second passes it by.
  expect area.clip(at(5.0, -1.0), at(9.0, 3.0)) == (at(6.0, 0.0), edge)
  expect area.clip(at(6.0, -2.0), at(14.0, 2.0)) is none
}
