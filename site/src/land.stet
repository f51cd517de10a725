// What's on each tile of a landscape.
import ./grid { Tile }

pub table Ground | symbol: Str | bears_track: Bool {
  grass          | "."         | true
  bridge         | "="         | true
  station        | "*"         | true
  water          | "~"         | false
  tree           | "T"         | false
  house          | "H"         | false
  outside        | ""          | false
}

// Claims ask this, and not the table's column, so that a slip in the table can't change them too.
pub spec fn Ground.is_firm(self) -> Bool { self is not :water | :tree | :house | :outside }

claim every ground: Ground { ground.bears_track == ground.is_firm() }

pub type Land { pub readonly tiles: Map<Tile, Ground> }

// A chart has a line for each row of tiles, with spaces between their symbols.
pub fn Land.new(chart: Str) -> Land {
  var tiles = Map<Tile, Ground>()
  for row, line in chart.lines() {
    for column, symbol in line.words().list() {
      ground = Ground.all.first_where(it => it.symbol == symbol) else panic("an unknown symbol")
      tiles[Tile.at(column, row)] = ground
    }
  }

  Land { tiles }
}

pub fn Land.of(take tiles: Map<Tile, Ground>) -> Land { Land { tiles } }

pub fn Land.at(self, tile: Tile) -> Ground { @tiles.get(tile) else :outside }

pub fn Land.tiles_of(self, ground: Ground) -> List<Tile> {
  @tiles.keys().filter(tile => @at(tile) == ground)
}
