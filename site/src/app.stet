import widgets/tooltips { Tooltips }
import ./controls { Controls }
import ./editor { Editor }
import ./landscape { Landscape }
import ./report { Report }

view Page() {
  <div class="page dark">
    <header>
      <h1>"Only " <em>"Seven"</em> " Rails"</h1>
    </header>
    <main>
      <div class="stage">
        <Landscape/>
        <Controls/>
        <Report/>
      </div>
      <div class="desk"><Editor/></div>
    </main>
    <Tooltips/>
  </div>
}
