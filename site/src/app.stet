import ./atlas { levels }
import ./scenery

view Page() {
  level = levels[0]

  <main class="dark">
    <svg viewBox={scenery.view_box} role="img" aria-label="A map of {level.title}">
      <scenery.Terrain land={level.land}/>
      <scenery.Trees land={level.land}/>
      <scenery.StationSign land={level.land} name={level.station}/>
    </svg>
  </main>
}
