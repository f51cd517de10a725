// Where the station's name goes in the picture.
import ./grid { Tile }
import ./level { Level, rows }
import ./plane { Point, center, map_corner, map_size }

// The post points at the station, and the board slides along it to stay on the map.
pub data Signboard { post: Point, middle: Point, width: F64, text_width: F64, is_below: Bool }

// These are rough, and the lettering is stretched to match, so it fits whatever the font is.
table letter_width(letter: Char) -> F64 {
  ' ' or 'f' or 'i' or 'j' or 'l' or 't' or 'I' or '.' or ',' or '\'' or '’' => 5.0
  'm' or 'w'                => 13.5
  'M' or 'W'                => 17.0
  'A'..='Z'                 => 12.0
  '\u{2e80}'..='\u{10ffff}' => 19.0
  else                      => 8.7
}

pub fn Signboard.new(level: Level) -> Signboard {
  var text_width = 0.0
  for letter in level.station_name.chars { text_width += letter_width(letter) }
  width = 26.0 + max(text_width, 10.0 * F64(level.station_name.char_count()))
  station = level.land.tiles_of(:station)[0]
  is_below = match level.sign_side {
    :above => false
    :below => true
    :clearest => is_clearer_below(level, station)
  }

  post = center(station) + Point { y: if is_below { 58.0 } else { -58.0 } }
  margin = width / 2.0 + 4.0
  x = post.x.clamp(map_corner.x + margin, map_corner.x + map_size.x - margin)
  Signboard { post, middle: Point { x, y: post.y }, width, text_width, is_below }
}

// The sign stays on the map, and goes where it hides the least. If there's nothing to choose, it
// keeps out of the way that the line is likely to come.
fn is_clearer_below(level: Level, station: Tile) -> Bool {
  row = station.r
  if row == 0 or row == rows - 1 { return row == 0 }
  above = clutter(level, Tile.at(station.column(), row - 1))
  below = clutter(level, Tile.at(station.column(), row + 1))
  if above == below { level.start.line[0].tile().r < row } else { below < above }
}

// How much a sign over this tile would hide. A piece of track counts for more than any scenery.
fn clutter(level: Level, middle: Tile) -> Int {
  // Even a short sign may overhang a tile on each side. Ten more letters add 50 units to each end,
  // which is most of another tile. Wide letters add more, and that isn't allowed for.
  reach = 1 + level.station_name.char_count() / 10
  covered = List
    .filled_by(2 * reach + 1, i => Tile { ..middle, q: middle.q - reach + i })
    .filter(tile => level.land.at(tile) != :outside)
  covered.count(tile => level.land.at(tile) != :grass)
    + 10 * level.start.on_ground().count(laid => covered.has(laid.tile()))
}

// Whether a tree's crown on this tile would reach the lettering.
pub fn Signboard.is_near(self, tile: Tile) -> Bool {
  offset = center(tile) - @middle
  offset.x.abs() < @text_width / 2.0 + 42.0 and offset.y.abs() < 52.0
}
