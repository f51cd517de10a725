import widgets/tooltips { Tooltips }
import ./controls { Controls }
import ./landscape { Landscape }

view Page() {
  <main class="dark">
    <Landscape/>
    <Controls/>
    <Tooltips/>
  </main>
}
