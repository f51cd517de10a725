// Drawings of the track, the engine and the crane. Each is drawn at the origin, facing east.
import ./motion { Place, Scene, Sprite }
import ./plane { Point, Pose, curve_radius, polar, tile_width }
import ./track { Piece, Shape }

// A path along a piece, at this distance from its center line.
fn lengthwise(shape: Shape, offset: F64) -> Text {
  if shape == :straight { return "M {-tile_width / 2.0} {offset} h {tile_width}" }
  turn = F64(shape.turn)
  radius = curve_radius + offset
  pivot = Point { y: curve_radius * turn }
  (from, to) = (pivot + polar(radius, -120.0 * turn), pivot + polar(radius, -60.0 * turn))
  sweep = if shape == :right { 1 } else { 0 }
  "M {from.svg()} A {radius.to_fixed(1)} {radius.to_fixed(1)} 0 0 {sweep} {to.svg()}"
}

// Each piece has sleepers of its own color, so that the eye can follow it round.
pub view Rails(piece: Piece) {
  live pair = "{lengthwise(piece.shape, -8.0)} {lengthwise(piece.shape, 8.0)}"

  <path class="ballast" d={lengthwise(piece.shape, 0.0)}/>
  <path class="sleepers piece-{piece.number}" pathLength="60" d={lengthwise(piece.shape, 0.0)}/>
  <path class="rail" d={@pair}/>
  <path class="shine" d={@pair}/>
}

// Shows where the piece on the hook would go.
pub view Footprint(shape: Shape, pose: Pose, is_bad: Bool) {
  <path
    class="footprint"
    class.bad={is_bad}
    transform={pose.transform()}
    d="{lengthwise(shape, -8.0)} {lengthwise(shape, 8.0)}"
  />
}

pub view Pieces(scene: Scene, place: Place) {
  for sprite in scene.sprites.filter(it => it.place == place) key sprite.piece.number {
    <NumberedPiece sprite={sprite}/>
  }
}

view NumberedPiece(sprite: Sprite) {
  live attitude = "rotate({sprite.pose.degrees.to_fixed(1)}) scale({sprite.scale} {sprite.scale * sprite.breadth})"

  <g class="piece on-{sprite.place.name}" transform="translate({sprite.pose.at.svg()})">
    if sprite.place == :hook {
      <path
        class="cast"
        d={lengthwise(sprite.piece.shape, 0.0)}
        transform="translate({6.0 * sprite.height} {10.0 * sprite.height}) {@attitude}"
      />
    }
    <g transform={@attitude}><Rails piece={sprite.piece}/></g>
    <circle class="plate piece-{sprite.piece.number}" r="8.5"/>
    <text y="4.6">"{sprite.piece.number}"</text>
  </g>
}

pub view Engine(pose: Pose) {
  <g class="engine" transform="{pose.transform()} scale(0.88 1)">
    <rect class="shade" x="-46" y="-20" width="94" height="42" rx="10"/>
    <path class="wheels" d="M -27 -18 H 27 M -27 18 H 27"/>
    <path class="cowcatcher" d="M 38 -16 L 50 0 L 38 16 Z"/>
    <rect class="frame" x="-44" y="-16" width="84" height="32" rx="4"/>
    <rect class="deck" x="-42" y="-13.5" width="28" height="27" rx="2"/>
    <path class="boards" d="M -42 -7 h 28 M -42 0 h 28 M -42 7 h 28"/>
    <rect class="boiler" x="4" y="-11" width="35" height="22" rx="8"/>
    <path class="gleam" d="M 12 -6 H 33"/>
    <path class="bands" d="M 18 -11 v 22 M 24 -11 v 22"/>
    <circle class="funnel" cx="32" r="5.5"/>
  </g>
}

pub view Smoke(pose: Pose) {
  <g transform="translate({(pose.at + polar(28.0, pose.degrees)).svg()})">
    for puff in 0..4 {
      <circle class="puff" r="6" style.animation-delay="{puff * -450}ms"/>
    }
  </g>
}

pub view Crane(scene: Scene) {
  live arm = scene.hook - scene.engine.at
  live tip = max(@arm.length() - 11.0, 0.0)

  <g class="crane" transform={Pose { at: scene.engine.at, degrees: @arm.degrees() }.transform()}>
    <path class="boom-edge" d="M 0 0 H {@tip}"/>
    <path class="boom" d="M 0 0 H {@tip}"/>
    <path class="lattice" d="M {@tip} 0 H 0"/>
    <circle class="grab-edge" cx={@arm.length()} r="11"/>
    <circle class="grab" cx={@arm.length()} r="11"/>
    <rect class="counterweight" x="-17" y="-9" width="9" height="18" rx="2"/>
    <rect class="cab" x="-11" y="-12" width="23" height="24" rx="6"/>
    <rect class="skylight" x="2" y="-7" width="6" height="14" rx="2"/>
  </g>
}
