fn eastward(shape: Shape) -> Laid {
  Laid { piece: Piece { number: 1, shape }, entry: Joint { tile: Tile.at(2, 2), heading: 0 } }
}

test "each shape leads to its own tile and heading" {
  expect eastward(:straight).exit() == Joint { tile: Tile.at(3, 2), heading: 0 }
  expect eastward(:left).exit() == Joint { tile: Tile.at(2, 1), heading: 5 }
  expect eastward(:right).exit() == Joint { tile: Tile.at(2, 3), heading: 1 }
}

test "six like curves make a circle" {
  first = eastward(each(Shape.left, Shape.right))
  var laid = first
  for _ in 0..6 { laid = Laid { ..laid, entry: laid.exit() } }
  expect laid == first
}

test "a straight has two tiles on each side, and a curve has one and three" {
  expect eastward(:straight).beside(:left) == [Tile.at(1, 1), Tile.at(2, 1)]
  expect eastward(:straight).beside(:right) == [Tile.at(1, 3), Tile.at(2, 3)]
  expect eastward(:left).beside(:left) == [Tile.at(1, 1)]
  expect eastward(:left).beside(:right) == [Tile.at(1, 3), Tile.at(2, 3), Tile.at(3, 2)]
  expect eastward(:right).beside(:left) == [Tile.at(1, 1), Tile.at(2, 1), Tile.at(3, 2)]
  expect eastward(:right).beside(:right) == [Tile.at(1, 3)]
}
