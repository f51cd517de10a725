// What a journey leaves on the map.
import ./grid { Tile }
import ./plane { Point, along, center, hexagon, map_corner, map_size, middle }
import ./track { Laid }
import ./trail { Trail }

// Four points to a piece, from the middle of the first to the exit of the last.
fn waypoints(pieces: [Laid]) -> List<Text> {
  points = pieces.flat_map(laid => [0.25, 0.5, 0.75, 1.0].map(part => along(laid, part).at))
  points[1..].map(point => point.svg())
}

// The dots end in the middle of the last piece, where the engine stands.
pub view DottedRoute(trail: Trail, is_old: Bool = false) {
  dots = waypoints(trail.route)

  <path class="route" class.old={is_old} d="M {dots[..dots.size - 2].join(" h 0 M ")} h 0"/>
  if is_old {
    <path class="onward" d="M {waypoints(trail.onward).join(" L ")}"/>
  }
}

// The tag goes on the side of the engine that's away from the trouble, and stays on the map.
fn tag_position(engine: Point, obstacle: Tile?, width: F64) -> Point {
  clearance = 88.0
  is_trouble_above = obstacle is some(tile) and center(tile).y < engine.y - 1.0
  has_room_above = engine.y - clearance > 0.0
  has_room_below = engine.y + clearance < map_size.y + 2.0 * map_corner.y
  is_below = has_room_below and (is_trouble_above or not has_room_above)
  margin = width / 2.0 + 10.0
  Point {
    x: engine.x.clamp(map_corner.x + margin, map_corner.x + map_size.x - margin),
    y: if is_below { engine.y + clearance } else { engine.y - clearance },
  }
}

// Names the card that stranded the engine, and outlines what was in its way.
pub view StopTag(trail: Trail, is_old: Bool = false) {
  stop = trail.stop else return
  engine = middle(trail.route.last() else return).at
  words = "Card {stop.position + 1}: {stop.card.label()}"
  width = 30.0 + 9.6 * F64(words.char_count())
  tag = tag_position(engine, stop.obstacle, width)

  <g class="stop" class.old={is_old}>
    if stop.obstacle is some(tile) { <path class="obstacle" d={hexagon(tile)}/> }
    <path class="string" d="M {engine.svg()} L {tag.svg()}"/>
    <circle cx={engine.x} cy={engine.y} r="6"/>
    <g transform="translate({tag.svg()})">
      <rect x={-width / 2.0} y="-17" width={width} height="34" rx="7"/>
      <text y="6">{words}</text>
    </g>
  </g>
}

pub view Confetti(at: Point) {
  for scrap in 0..36 {
    <g transform="translate({at.svg()}) rotate({scrap * 137}) scale({0.6 + F64(scrap % 5) * 0.15})">
      <path
        class="scrap"
        d="M 0 -4 h 14 v 8 h -14 Z"
        fill="hsl({scrap * 47} 85% 62%)"
        style.animation-delay="{scrap % 4 * 120}ms"
      />
    </g>
  }
}
