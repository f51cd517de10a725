// The landscape is a grid of hexagons. Positions and headings are whole numbers, so two ends of
// track either match exactly or don't match at all.

// Sixths of a turn, clockwise from east.
pub type Heading = Int where 0 <= it < 6

pub fn turned(heading: Heading, sixths: Int) -> Heading { (heading + sixths).floor_mod(6) }

// These are axial coordinates: q grows to the east, and r to the southeast.
pub data Tile { q: Int, r: Int }

// Maps are written in columns and rows, with each odd row set half a tile to the east.
pub fn Tile.at(column: Int, row: Int) -> Tile { Tile { q: column - row.floor_div(2), r: row } }

pub fn Tile.column(self) -> Int { @q + @r.floor_div(2) }

// The sums wrap, far beyond any map, so that every tile has neighbors and no claim needs an
// exception for the edge of the world.
pub fn Tile.neighbor(self, heading: Heading) -> Tile {
  match heading {
    0 => Tile { q: @q +% 1, r: @r }
    1 => Tile { q: @q, r: @r +% 1 }
    2 => Tile { q: @q -% 1, r: @r +% 1 }
    3 => Tile { q: @q -% 1, r: @r }
    4 => Tile { q: @q, r: @r -% 1 }
    else => Tile { q: @q +% 1, r: @r -% 1 }
  }
}

pub proof fn turning_round_leads_back(tile: Tile, heading: Heading) {
  claim tile.neighbor(heading) != tile
  claim tile.neighbor(heading).neighbor(turned(heading, 3)) == tile
}
