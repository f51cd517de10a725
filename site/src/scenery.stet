// The parts of the picture that stand still.
import ./grid { Tile }
import ./land { Land }
import ./plane { Point, center, hexagon, map_corner, map_size, middle, polar, scatter }
import ./shoreline
import ./signboard { Signboard }
import ./track { Laid }

pub const view_box = "{map_corner.x} {map_corner.y} {map_size.x} {map_size.y}"

// Everything that's lower than the track.
pub view Terrain(land: Land, track: [Laid]) {
  <rect class="verge" x={map_corner.x} y={map_corner.y} width={map_size.x} height={map_size.y}/>
  <Fields land={land}/>
  <Water land={land}/>
  for tile in land.tiles_of(:bridge) key tile {
    <g transform="translate({center(tile).svg()})">
      <g class="bridge" transform="rotate({span(tile, land, track)})">
        <rect x="-36" y="-21" width="72" height="42" rx="2"/>
        <path class="planks" d="M -36 0 H 36"/>
        <path class="parapet" d="M -38 -21 H 38 M -38 21 H 38"/>
      </g>
    </g>
  }
  for tile in land.tiles_of(:station) key tile {
    <g class="station" transform="translate({center(tile).svg()})">
      <circle class="beacon" r="30"/>
      <circle class="yard" r="29"/>
      <circle class="yard-edge" r="29"/>
      <path
        class="yard-star"
        d="M 0 -13 L 4 -4 L 13 -4 L 6 2 L 8 11 L 0 6 L -8 11 L -6 2 L -13 -4 L -4 -4 Z"
      />
    </g>
  }
  for tile in land.tiles_of(:house) key tile { <House tile={tile}/> }
}

// The angle of a bridge. It lies along any piece that starts on it, or else the way that leads to
// more bridge, and to firm ground.
fn span(tile: Tile, land: Land, track: [Laid]) -> F64 {
  if track.first_where(laid => laid.tile() == tile) is some(laid) { return middle(laid).degrees }
  best_first = [0, 1, 2].sorted_by(heading => {
    ends = [heading, heading + 3].map(way => land.at(tile.neighbor(way)))
    (-ends.count(end => end.bears_track), -ends.count(end => end == :bridge))
  })

  60.0 * F64(best_first[0])
}

// One path that repeats a mark somewhere on this share of the tiles.
fn sprinkle(tiles: [Tile], share: F64, salt: Int, mark: Str) -> Text {
  tiles
    .filter(tile => scatter(tile, salt) < share)
    .map(tile => "M {(center(tile) + polar(15.0, 360.0 * scatter(tile, -salt))).svg()} {mark}")
    .join(" ")
}

// Broad bands of light and shade, with ragged edges.
fn shade(tile: Tile) -> Int {
  at = center(tile)
  swell = (at.x / 170.0 + at.y / 310.0).sin() + (at.y / 130.0 - at.x / 420.0).cos()
  (1.0 + 0.6 * swell + scatter(tile, 1)).to_int_clamped(0, 2)
}

view Fields(land: Land) {
  live grass = land.tiles_of(:grass)

  for tone in 0..3 {
    <path
      class="field tone-{tone}"
      d={land.tiles.keys().filter(tile => shade(tile) == tone).map(hexagon).join(" ")}
    />
  }
  <path class="tufts" d={sprinkle(@grass, 0.4, 2, "l -3 -5 m 5 5 v -7 m 2 7 l 3 -5")}/>
  <path class="daisies" d={sprinkle(@grass, 0.1, 3, "h 0 m 8 3 h 0 m -5 6 h 0")}/>
  <path class="buttercups" d={sprinkle(@grass, 0.08, 4, "h 0 m -7 4 h 0 m 10 4 h 0")}/>
}

view Water(land: Land) {
  live shore = shoreline.outline(land)
  live pools = land.tiles_of(:water)

  <path class="sand" d={@shore}/>
  <path class="water" d={@shore}/>
  <path class="ripples" d={sprinkle(@pools, 0.4, 5, "m -6 0 q 3 3 6 0 q 3 3 6 0")}/>
  for tile in @pools key tile {
    luck = scatter(tile, 6)
    place = "translate({center(tile).svg()}) rotate({360.0 * scatter(tile, 7)})"
    if luck < 0.13 {
      <g transform={place}>
        <path class="lily" d="M -4 0 l 7 -2 a 7 7 0 1 0 0 4 Z M 9 7 l -1 -5 a 5 5 0 1 0 3 0 Z"/>
        <circle class="blossom" cx="-6" cy="-1" r="2.5"/>
      </g>
    } else if luck > 0.92 {
      <g transform={place}>
        <path class="ripples" d="M -16 -7 L -6 -4 M -16 7 L -6 4"/>
        <path class="bill" d="M 8 -2 L 13 0 L 8 2 Z"/>
        <path class="duck" d="M -9 0 Q -2 -8 4 -3 A 3.6 3.6 0 1 1 4 3 Q -2 8 -9 0 Z"/>
      </g>
    }
  }
}

view House(tile: Tile) {
  live slant = 50.0 * scatter(tile, 8) - 25.0

  <g class="house" class.slate={scatter(tile, 9) < 0.4} transform="translate({center(tile).svg()})">
    <rect
      class="shadow"
      x="-21"
      y="-15"
      width="42"
      height="30"
      rx="3"
      transform="translate(4 6) rotate({@slant})"
    />
    <g transform="rotate({@slant})">
      <rect class="roof" x="-21" y="-15" width="42" height="30" rx="2"/>
      <rect class="shadow" x="-21" width="42" height="15" rx="2"/>
      <path
        class="roof-lines"
        d="M -21 0 H 21 M -21 -5 H 21 M -21 -10 H 21 M -21 5 H 21 M -21 10 H 21"
      />
      <rect class="chimney" x="8" y="-9" width="7" height="7"/>
    </g>
  </g>
}

pub view Trees(tiles: [Tile]) {
  for tile in tiles key tile {
    <g
      class="tree kind-{(3.0 * scatter(tile, 10)).to_int_clamped(0, 2)}"
      transform="translate({center(tile).svg()})"
    >
      size = 31.0 + 5.0 * scatter(tile, 11)
      <path class="shadow" d={crown(tile, Point { x: 6.0, y: 9.0 }, size)}/>
      <path class="boughs" d={crown(tile, Point {}, size)}/>
      <path class="sunlit" d={crown(tile, Point { x: -3.0, y: -4.0 }, size * 0.72)}/>
      <path class="sunlit" d={crown(tile, Point { x: -7.0, y: -9.0 }, size * 0.36)}/>
      if scatter(tile, 12) < 0.25 {
        <path
          class="fruit"
          d="M -17 6 h 0 M 9 -16 h 0 M 16 9 h 0 M -2 19 h 0 M -12 -17 h 0 M 3 0 h 0"
        />
      }
    </g>
  }
}

// A ring of leafy lobes.
fn crown(tile: Tile, heart: Point, radius: F64) -> Text {
  lobes = 9
  twist = 360.0 * scatter(tile, 13) + radius * 7.0
  notches = List.filled_by(lobes + 1, i => {
    heart + polar(radius, twist + 40.0 * F64(i) + 16.0 * scatter(tile, 20 + i % lobes))
  })

  lobe = (radius * 0.42).to_fixed(1)
  "M " + notches.map(notch => notch.svg()).join(" A {lobe} {lobe} 0 0 1 ")
}

pub view StationSign(name: Str, board: Signboard) {
  <g class="sign" transform="translate({board.middle.svg()})">
    <path
      d="M -7 -14 L 0 -23 L 7 -14 Z"
      transform="translate({board.post.x - board.middle.x} 0) scale({if board.is_below { 1 } else { -1 }})"
    />
    <rect x={-board.width / 2.0} y="-14.5" width={board.width} height="29" rx="14.5"/>
    <text y="6" textLength={board.text_width} lengthAdjust="spacingAndGlyphs">{name}</text>
  </g>
}

pub view Fog() {
  <defs>
    <radialGradient id="mist">
      <stop offset="0" stop-color="#f2f6f7" stop-opacity="0.75"/>
      <stop offset="1" stop-color="#f2f6f7" stop-opacity="0"/>
    </radialGradient>
  </defs>
  for bank in 0..14 {
    <ellipse fill="url(#mist)" cx={bank * 470 % 1300} cy={bank * 57} rx="460" ry="120"/>
  }
}
