test "a chart's odd rows sit half a tile to the east" {
  land = Land(". T ~\n H . *\n. = .")
  middle = Tile.at(1, 1)
  around = [0, 1, 2, 3, 4, 5].map(heading => land.at(middle.neighbor(heading)))
  expect around == [:station, :grass, :bridge, :house, :tree, :water]
  expect land.at(Tile.at(3, 0)) == :outside
  expect land.tiles_of(:water) == [Tile.at(2, 0)]
}
