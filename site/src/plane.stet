// Where tiles and track are in the picture. The rules never use these floats.
import ./grid { Tile }
import ./level { columns, rows }
import ./track { Laid }

pub const tile_width = 60.0
const row_height = tile_width * 3.0.sqrt() / 2.0

// A curve turns round a corner of the next tile, so that it crosses both edges squarely.
pub const curve_radius = row_height

// The picture's y points down, so its angles run clockwise.
pub data Point { x: F64 = 0.0, y: F64 = 0.0 }
pub Point is vector

pub const map_corner = Point { x: -45.0, y: -50.0 }

pub const map_size = Point {
  x: tile_width * (F64(columns) - 0.5) - 2.0 * map_corner.x,
  y: row_height * F64(rows - 1) - 2.0 * map_corner.y,
}

pub fn polar(length: F64, degrees: F64) -> Point {
  Point { x: degrees.to_radians().cos(), y: degrees.to_radians().sin() } * length
}

pub fn Point.length(self) -> F64 { @x.hypot(@y) }
pub fn Point.degrees(self) -> F64 { @y.atan2(@x).to_degrees() }
pub fn Point.svg(self) -> Text { "{@x.to_fixed(1)} {@y.to_fixed(1)}" }

pub fn center(tile: Tile) -> Point {
  Point { x: tile_width * (F64(tile.q) + F64(tile.r) / 2.0), y: row_height * F64(tile.r) }
}

// The tile that this point is in, which is the one with the nearest center.
pub fn tile_at(point: Point) -> Tile {
  above = (point.y / row_height).floor()
  (upper, lower) = (nearest_in_row(point, above), nearest_in_row(point, above + 1.0))
  if (center(upper) - point).length() <= (center(lower) - point).length() { upper } else { lower }
}

fn nearest_in_row(point: Point, row: F64) -> Tile {
  q = (point.x / tile_width - row / 2.0).round()
  Tile { q: q.to_int_clamped(-9999, 9999), r: row.to_int_clamped(-9999, 9999) }
}

// A quick drag reports few points, so this finds the tiles on the straight way between two of them.
pub fn tiles_between(from: Point, to: Point) -> List<Tile> {
  hops = ((to - from).length() / 6.0).ceil().to_int_clamped(1, 9999)
  Set.of(List.filled_by(hops + 1, i => tile_at(from + (to - from) * (F64(i) / F64(hops))))).keys()
}

pub data Area { top_left: Point, bottom_right: Point }

pub fn Area.has(self, point: Point) -> Bool {
  @top_left.x <= point.x <= @bottom_right.x and @top_left.y <= point.y <= @bottom_right.y
}

// The ends of the part of a straight way that's in the area, if any of it is.
pub fn Area.clip(self, from: Point, to: Point) -> (Point, Point)? {
  across = try share_within(from.x, to.x, @top_left.x, @bottom_right.x)
  down = try share_within(from.y, to.y, @top_left.y, @bottom_right.y)
  (enters, leaves) = (max(across.0, down.0), min(across.1, down.1))
  if enters > leaves { return none }
  (from + (to - from) * enters, from + (to - from) * leaves)
}

// The fractions of the way at which a number comes between these limits, and leaves them.
fn share_within(from: F64, to: F64, low: F64, high: F64) -> (F64, F64)? {
  if max(from, to) < low or min(from, to) > high { return none }
  if from == to { return (0.0, 1.0) }
  ((from.clamp(low, high) - from) / (to - from), (to.clamp(low, high) - from) / (to - from))
}

pub fn hexagon(tile: Tile) -> Text {
  radius = tile_width / 3.0.sqrt()
  corners = List.filled_by(6, i => center(tile) + polar(radius, 30.0 + 60.0 * F64(i)))
  "M {corners.map(corner => corner.svg()).join(" L ")} Z"
}

pub data Pose { at: Point, degrees: F64 }

pub fn Pose.transform(self) -> Text { "translate({@at.svg()}) rotate({@degrees.to_fixed(1)})" }

// The place on a piece's center line that's this fraction of the way from its entry to its exit.
pub fn along(laid: Laid, fraction: F64) -> Pose {
  heading = 60.0 * F64(laid.entry.heading)
  entry = center(laid.tile()) - polar(tile_width / 2.0, heading)
  if laid.piece.shape == :straight {
    return Pose { at: entry + polar(tile_width * fraction, heading), degrees: heading }
  }

  turn = F64(laid.piece.shape.turn)
  degrees = heading + 60.0 * turn * fraction
  pivot = entry + polar(curve_radius, heading + 90.0 * turn)
  Pose { at: pivot + polar(curve_radius, degrees - 90.0 * turn), degrees }
}

pub fn middle(laid: Laid) -> Pose { along(laid, 0.5) }

// A number from 0 to 1 that looks random, but is always the same for a tile and a salt.
pub fn scatter(tile: Tile, salt: Int) -> F64 {
  ((F64(tile.q) * 127.1 + F64(tile.r) * 311.7 + F64(salt) * 74.7).sin() * 43758.5).floor_mod(1.0)
}
