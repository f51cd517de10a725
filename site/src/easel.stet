// The workshop's tools, and the clear sheet over the map on which they're used.
import icons { Icon }
import page
import ./build_desk
import ./design { Design, Paint, Placing, Spot }
import ./plane { Area, Point, center, hexagon, map_corner, map_size, tile_at, tiles_between }
import ./ride
import ./scenery

table Tool | label: Str | paint: Paint? | icon: icons.Drawing {
  choose   | "Choose"   | none          | icons.mouse_pointer_2
  grass    | "Grass"    | :grass        | icons.sprout
  water    | "Water"    | :water        | icons.droplet
  bridge   | "Bridge"   | :bridge       | icons.fence
  tree     | "Tree"     | :tree         | icons.tree_deciduous
  house    | "House"    | :house        | icons.house
  station  | "Station"  | none          | icons.star
  first    | "Piece 1"  | none          | icons.train_track
  seventh  | "Piece 7"  | none          | icons.train_track
}

var tool = Tool.choose
var chosen = Spot { column: 10, row: 7 }

fn Tool.apply(self, edit design: Design, spot: Spot) {
  if @paint is some(paint) { design.paint(spot, paint) }
  match self {
    :station => design.move_station(spot)
    :first => design.rear.spot = spot
    :seventh => {
      heading = if design.seventh is :loose(placing) { placing.heading } else { 0 }
      design.seventh = :loose(Placing { spot, heading })
    }
    else => {}
  }
}

fn use_tool(spots: [Spot], gesture: Text? = none) {
  build_desk.redesign(it => for spot in spots { @tool.apply(edit it, spot) }, gesture: gesture)
}

// Puts piece 7 on the chosen tile, and takes up the tool that moves it.
pub fn loosen_seventh() {
  @tool = :seventh
  use_tool([@chosen])
}

pub view Tools(design: Design) {
  <div class="kit" role="group" aria-label="Tools">
    for choice in Tool.all {
      <button
        class="plain tool-{choice.name}"
        aria-pressed={choice == @tool}
        on.click={@tool = choice}
      >
        <Icon name={choice.icon}/>{choice.label}
      </button>
    }
  </div>
  <p class="whereabouts">
    <output>
      "Column {@chosen.column + 1}, row {@chosen.row + 1}: {design.ground_at(@chosen).name}"
    </output>
    <span>
      if @tool == :choose {
        "Zoom and pan, or pick a tool."
      } else if @tool.paint is none {
        "Press the map to put it there."
      } else {
        "Press or drag on the map."
      }
    </span>
  </p>
}

// A pointer that's down, and where it was last.
data Stroke { pointer: Int, gesture: Text, at: Point }

fn point_of(event: PointerEvent) -> Point { point_at_pixel(event, event.client_x, event.client_y) }

// The point of the map at a pixel of the window, as the sheet lay when it had this event.
fn point_at_pixel(event: PointerEvent, x: F64, y: F64) -> Point {
  (left, top) = (event.client_x - event.x, event.client_y - event.y)
  map_corner
    + Point { x: map_size.x * (x - left) / event.width, y: map_size.y * (y - top) / event.height }
}

// The id of the frame round the map. When that's zoomed in, the sheet goes on beyond it, unseen.
pub const frame_id = "map-frame"

fn area_in_view(event: PointerEvent) -> Area {
  frame = page.rect(page.id_selector(frame_id)) else panic("the sheet has no frame")
  Area {
    top_left: point_at_pixel(event, frame.x, frame.y),
    bottom_right: point_at_pixel(event, frame.x + frame.width, frame.y + frame.height),
  }
}

table step_for(key: Str) -> (Int, Int)? {
  "ArrowLeft"  => (-1, 0)
  "ArrowRight" => (1, 0)
  "ArrowUp"    => (0, -1)
  "ArrowDown"  => (0, 1)
  else         => none
}

// `on.reach` says where the keys have gone, which may be out of sight if the map is zoomed in.
pub view Easel(on.reach: Point) {
  var stroke: Stroke? = none
  var key_gesture: Text? = none

  // With Choose, the press is left to the frame round the map, which pans and zooms.
  fn press(event: PointerEvent) {
    if event.button != 0 { return }
    if @tool == :choose {
      @chosen = Spot.of(tile_at(point_of(event))) else return
      return
    }

    event.stop_propagation()
    if @stroke is some(held) and held.pointer != event.id { return }
    @stroke = Stroke { pointer: event.id, gesture: page.uuid(), at: point_of(event) }
    drag(event)
  }

  fn drag(event: PointerEvent) {
    held = copy @stroke else return
    if held.pointer != event.id { return }
    @stroke = Stroke { ..held, at: point_of(event) }
    (from, to) = area_in_view(event).clip(held.at, point_of(event)) else return
    spots = tiles_between(from, to).filter_map(tile => Spot.of(tile))
    @chosen = spots.last() else return
    if @tool.paint is not none { use_tool(spots, gesture: held.gesture) }
  }

  // A station that followed the pointer would leave grass all along its way, so it moves just once.
  fn release(event: PointerEvent) {
    if @stroke?.pointer != event.id { return }
    @stroke = none
    if @tool.paint is not none or not area_in_view(event).has(point_of(event)) { return }
    use_tool([Spot.of(tile_at(point_of(event))) else return])
  }

  fn obey(event: KeyEvent) {
    if event.ctrl or event.meta or event.alt { return }
    if event.key == "Enter" or event.key == " " {
      use_tool([@chosen])
    } else {
      (east, south) = step_for(event.key) else return
      from = copy @chosen
      @chosen = Spot.at(from.column + east, from.row + south) else from
      on.reach(center(@chosen.tile()))
      @key_gesture = if event.shift { @key_gesture else page.uuid() } else { none }
      if event.shift and @tool.paint is not none {
        use_tool([from, @chosen], gesture: @key_gesture)
      }
    }

    event.prevent_default()
    event.stop_propagation()
  }

  <svg
    class="easel"
    class.armed={@tool != :choose}
    viewBox={scenery.view_box}
    role="application"
    aria-label="Tiles. The arrows choose one, and Enter uses the tool."
    tabindex="0"
    on.pointerdown={press(event)}
    on.pointermove={drag(event)}
    on.pointerup={release(event)}
    on.pointercancel={if @stroke?.pointer == event.id { @stroke = none }}
    on.dblclick={if @tool != :choose { event.stop_propagation() }}
    on.keydown={obey(event)}
    on.keyup={if event.key == "Shift" { @key_gesture = none }}
  >
    if ride.ending is some(:unsound(fault)) { <path class="fault" d={hexagon(fault.laid.tile())}/> }
    <path class="cursor-edge" d={hexagon(@chosen.tile())}/>
    <path class="cursor" d={hexagon(@chosen.tile())}/>
  </svg>
}
