import ./atlas { levels }
import ./journey { travel }
import ./motion
import ./scenery
import ./stock

view Page() {
  level = levels[0]
  scene = motion.scene_at(travel(level.start, [], level.land), 0, 0.0)

  <main class="dark">
    <svg viewBox={scenery.view_box} role="img" aria-label="A map of {level.title}">
      <scenery.Terrain land={level.land}/>
      <stock.Pieces scene={scene} place={:ground}/>
      <stock.Engine pose={scene.engine}/>
      <scenery.Trees land={level.land}/>
      <stock.Crane scene={scene}/>
      <scenery.StationSign land={level.land} name={level.station}/>
    </svg>
  </main>
}
