// Where the station's name goes in the picture.
import ./grid { Tile }
import ./level { Level }
import ./plane { Point, center, map_corner, map_size }

// The post points at the station, and the board slides along it to stay on the map.
pub data Signboard { post: Point, middle: Point, width: F64, text_width: F64 }

// These are rough, and the lettering is stretched to match, so it fits whatever the font is.
table letter_width(letter: Char) -> F64 {
  ' ' or 'f' or 'i' or 'j' or 'l' or 't' or 'I' or '.' or ',' or '\'' or '’' => 5.0
  'm' or 'w'                => 13.5
  'M' or 'W'                => 17.0
  'A'..='Z'                 => 12.0
  '\u{2e80}'..='\u{10ffff}' => 19.0
  else                      => 8.7
}

pub fn Signboard.new(level: Level) -> Signboard {
  var text_width = 0.0
  for letter in level.station_name.chars { text_width += letter_width(letter) }
  width = 26.0 + max(text_width, 10.0 * F64(level.station_name.char_count()))
  post = center(level.land.tiles_of(:station)[0])
    + Point { y: if level.has_low_sign { 58.0 } else { -58.0 } }
  margin = width / 2.0 + 4.0
  x = post.x.clamp(map_corner.x + margin, map_corner.x + map_size.x - margin)
  Signboard { post, middle: Point { x, y: post.y }, width, text_width }
}

// Whether a tree's crown on this tile would reach the lettering.
pub fn Signboard.is_near(self, tile: Tile) -> Bool {
  offset = center(tile) - @middle
  offset.x.abs() < @text_width / 2.0 + 42.0 and offset.y.abs() < 52.0
}
