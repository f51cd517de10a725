import ./level { columns, rows }

test "the tag stays on the map, wherever the engine is stranded" {
  for row in 0..rows {
    for column in 0..columns {
      for heading in 0..6 {
        tile = Tile.at(column, row)
        tag = tag_position(center(tile), tile.neighbor(heading), 400.0) - map_corner
        expect 200.0 <= tag.x <= map_size.x - 200.0 and 17.0 <= tag.y <= map_size.y - 17.0
      }
    }
  }
}

test "the tag goes on the side that's away from the obstacle" {
  engine = center(Tile.at(10, 7))
  expect tag_position(engine, Tile.at(10, 6), 200.0).y > engine.y
  expect tag_position(engine, Tile.at(10, 8), 200.0).y < engine.y
}
