// Pieces of track, and how they lie on the ground. Each piece crosses one tile.
import ./grid { Heading, Tile, turned }

// A curve bends left or right as the driver sees it, by a sixth of a turn.
pub table Shape | turn: Int | label: Str {
  straight      | 0         | "straight"
  left          | -1        | "left curve"
  right         | 1         | "right curve"
}

table mirrored(shape: Shape) -> Shape {
  :straight => :straight
  :left     => :right
  :right    => :left
}

pub data Piece { number: Int, shape: Shape }

pub fn Piece.flipped(self) -> Piece {
  // It's still the same piece, so a flip never straightens a curve or bends a straight.
  claim result.number == @number and result.shape.turn == -@shape.turn

  Piece { number: @number, shape: mirrored(@shape) }
}

// An end of a piece: the tile that wheels roll into there, and the way that they're going.
pub data Joint { tile: Tile, heading: Heading }

pub data Laid { piece: Piece, entry: Joint }

pub fn Laid.tile(self) -> Tile { @entry.tile }

pub fn Laid.exit(self) -> Joint {
  claim result.tile.neighbor(turned(result.heading, 3)) == @entry.tile
  claim (result.heading - @entry.heading).floor_mod(6) == match @piece.shape {
    :straight => 0
    :right => 1
    :left => 5
  }

  heading = turned(@entry.heading, @piece.shape.turn)
  Joint { tile: @tile().neighbor(heading), heading }
}

// Whether wheels that come to this joint would roll onto the piece, at either of its ends.
pub spec fn Laid.has_end_at(self, joint: Joint) -> Bool {
  joint.tile == @entry.tile
    and (joint.heading == @entry.heading or (joint.heading + 3) % 6 == @exit().heading)
}

// It's the same piece with the same two ends, though it may be seen from the other one.
pub spec fn Laid.lies_like(self, other: Laid) -> Bool {
  @piece.number == other.piece.number
    and every joint: Joint { @has_end_at(joint) == other.has_end_at(joint) }
}

// The same rails on the same ground, as seen by a driver who comes from the other end.
pub fn Laid.reversed(self) -> Laid {
  claim result.exit().tile == @tile().neighbor(turned(@entry.heading, 3))
  claim result.lies_like(self) and result.entry != @entry

  entry = Joint { tile: @tile(), heading: turned(@exit().heading, 3) }
  Laid { piece: @piece.flipped(), entry }
}

pub type Side = left | right

// The tiles that touch one side of a piece, from back to front. A curve has one on its inside and
// three on its outside.
pub fn Laid.beside(self, side: Side) -> List<Tile> {
  // Going clockwise, the right side runs from the way out to the way in, and the left runs back.
  spec from = if side == :right { @exit().heading } else { @entry.heading + 3 }
  spec to = if side == :right { @entry.heading + 3 } else { @exit().heading }
  claim every heading: Heading {
    result.has(@tile().neighbor(heading))
      == (0 < (heading - from).floor_mod(6) < (to - from).floor_mod(6))
  }

  claim result.size == (to - from).floor_mod(6) - 1

  outward = if side == :right { 1 } else { -1 }
  [2, 1, 0]
    .filter(sixths => sixths > @piece.shape.turn * outward)
    .map(sixths => @tile().neighbor(turned(@entry.heading, sixths * outward)))
}
