import ./atlas { levels }

fn shore_lengths(tiles: [Tile]) -> List<Int> { shores(Set.of(tiles)).map(it => it.size).sorted() }

test "each pond has a shore, and so does each island" {
  expect shore_lengths([]) == []
  expect shore_lengths([Tile.at(1, 1), Tile.at(5, 5), Tile.at(6, 5)]) == [6, 10]
  moat = [0, 1, 2, 3, 4, 5].map(heading => Tile.at(3, 3).neighbor(heading))
  expect shore_lengths(moat) == [6, 18]
}

test "the shore goes round the water and the bridges, and nothing else" {
  chart = levels[each(0..levels.size)].land
  wet = wet_tiles(chart)
  for tile, ground in chart.tiles { expect wet.has(tile) == (ground is :water | :bridge) }
}
