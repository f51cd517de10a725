// The map, with everything on it, from the ground up.
import extra/zoomable { Zoom, Zoomable }
import ./build_desk
import ./cards { is_dead_end }
import ./easel { Easel, frame_id }
import ./marks
import ./plane { Point, map_corner, map_size, middle }
import ./puzzle
import ./ride
import ./scenery
import ./signboard { Signboard }
import ./stock

pub view Landscape() {
  var zoom = Zoom.new()
  live board = Signboard(puzzle.level)
  live trees = puzzle.level.land.tiles_of(:tree)

  // Someone who has zoomed in wants to watch the engine, so the view goes along with it.
  task follow_engine {
    restart on ride.scene.engine

    // A stroke of paint sends the engine to the start, and the map mustn't move under it.
    if build_desk.is_open and ride.is_waiting { return }
    @zoom = centered_on(ride.scene.engine.at, @zoom.scale)
  }

  <Zoomable id={frame_id} class="landscape" label="The landscape" zoom={edit @zoom} most={4.0}>
    <svg viewBox={scenery.view_box} role="img" aria-label="A map of {puzzle.level.title}">
      <scenery.Terrain land={puzzle.level.land} track={puzzle.level.start.on_ground()}/>
      if puzzle.level.is_foggy { <scenery.Fog/> }
      if ride.old_trail is some(trail) { <marks.DottedRoute trail={trail} is_old/> }
      <marks.DottedRoute trail={ride.trail}/>
      <scenery.Trees tiles={@trees.filter(tile => @board.is_near(tile))}/>
      <scenery.StationSign name={puzzle.level.station_name} board={@board}/>
      if ride.railway.next_laid() is some(next) {
        <stock.Footprint
          shape={next.piece.shape}
          pose={middle(next)}
          is_bad={is_dead_end(ride.railway, puzzle.level.land)}
        />
      }
      <stock.Pieces scene={ride.scene} place={:ground}/>
      <stock.Engine pose={ride.scene.engine}/>
      <stock.Pieces scene={ride.scene} place={:deck}/>
      // The crowns hang over the engine, apart from any that would hide the station's name.
      <scenery.Trees tiles={@trees.filter(tile => not @board.is_near(tile))}/>
      <stock.Pieces scene={ride.scene} place={:hook}/>
      <stock.Crane scene={ride.scene}/>
      if ride.mode == :running { <stock.Smoke pose={ride.scene.engine}/> }
      if ride.is_waiting and ride.old_trail is some(trail) {
        <marks.StopTag trail={trail} is_old/>
      }
      <marks.StopTag trail={ride.trail}/>
      if ride.has_arrived { <marks.Confetti at={ride.scene.engine.at}/> }
    </svg>
    if build_desk.is_open {
      <Easel on.reach={@zoom = centered_on(value, @zoom.scale)}/>
    }
  </Zoomable>
}

// The view stops short of the point where it would show what's beyond the map.
fn centered_on(point: Point, scale: F64) -> Zoom {
  margin = 0.5 / scale
  x = ((point.x - map_corner.x) / map_size.x).clamp(margin, 1.0 - margin)
  y = ((point.y - map_corner.y) / map_size.y).clamp(margin, 1.0 - margin)
  Zoom.new(scale: scale, x: x, y: y)
}
