import widgets/tabs
import widgets/tooltips { Tooltips }
import ./controls { Controls }
import ./editor { Editor }
import ./game
import ./guide { Brief, LevelPicker }
import ./landscape { Landscape }
import ./report { Report }

view Page() {
  <div class="page dark">
    <header>
      <h1>"Only " <em>"Seven"</em> " Rails"</h1>
      <LevelPicker/>
    </header>
    <main>
      <tabs.Panel id="levels" class="puzzle">
        <Brief key={game.level_index}/>
        <div class="stage">
          <Landscape/>
          <Controls/>
          <Report/>
        </div>
        <div class="desk"><Editor/></div>
      </tabs.Panel>
    </main>
    <Tooltips/>
  </div>
}
