import ./track { Joint, Piece, Shape, Side }

test "pieces that the rules join are drawn end to end, with no kink" {
  piece = Piece { number: 1, shape: each(Shape.straight, Shape.left, Shape.right) }
  laid = Laid { piece, entry: Joint { tile: Tile.at(4, 3), heading: each(0..6) } }
  end = along(laid, 1.0)
  next = along(Laid { piece, entry: laid.exit() }, 0.0)
  expect (end.at - next.at).length() < 0.001
  expect end.degrees.floor_mod(360.0) == next.degrees
}

test "a reversed piece is drawn in the same place" {
  piece = Piece { number: 1, shape: each(Shape.straight, Shape.left, Shape.right) }
  laid = Laid { piece, entry: Joint { tile: Tile.at(4, 3), heading: each(0..6) } }
  expect (along(laid, 0.25).at - along(laid.reversed(), 0.75).at).length() < 0.001
}

test "the tiles beside a piece are drawn on that side of it, whichever way it faces" {
  piece = Piece { number: 1, shape: each(Shape.straight, Shape.left, Shape.right) }
  laid = Laid { piece, entry: Joint { tile: Tile.at(4, 3), heading: each(0..6) } }
  engine = middle(laid)
  for side in [Side.left, Side.right] {
    for tile in laid.beside(side) {
      bearing = ((center(tile) - engine.at).degrees() - engine.degrees).floor_mod(360.0)
      expect (bearing < 180.0) == (side == :right)
    }
  }
}

test "a point is in the tile whose hexagon is drawn round it" (q: i8, r: i8, degrees: u8) {
  tile = Tile { q, r }
  expect tile_at(center(tile) + polar(29.9, 1.5 * F64(degrees))) == tile
  expect tile_at(center(tile) + polar(34.0, 30.0 + 60.0 * F64(degrees))) == tile
  expect tile_at(center(tile) + polar(30.1, 60.0 * F64(degrees))) == tile.neighbor(degrees % 6)
}
