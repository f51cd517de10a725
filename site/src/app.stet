import icons { Icon }
import widgets/dialog { ConfirmDialog }
import widgets/shortcuts
import widgets/tabs
import widgets/toasts { ToastList }
import widgets/tooltips { Tooltips }
import ./build_desk
import ./catalog { Catalog }
import ./controls { Controls, IconButton }
import ./editor { Editor }
import ./guide { Brief, LevelPicker, Standing }
import ./keys
import ./landscape { Landscape }
import ./manual { Crib, Lamps, Manual }
import ./notice { UnreadNotice }
import ./puzzle
import ./report { Report }
import ./sound
import ./workbench { Workbench }

view Page() {
  var listener = shortcuts.Listener()
  var shows_manual = false
  var shows_catalog = false

  <div
    class="page dark"
    on.keydown={
      if @listener.press(keys.taken_from_choice(event), keys.commands) is some(shortcut) {
        keys.obey(shortcut, event.repeat)
      }
    }
  >
    <header>
      <h1>"Only " <em>"Seven"</em> " Rails"</h1>
      <LevelPicker/>
      <div class="tools">
        <button
          class="ghost workshop"
          class.current={puzzle.source is :shelf(_, _)}
          aria-label="Workshop"
          on.click={@shows_catalog = true}
        >
          <Icon name={icons.hammer}/><span>"Workshop"</span>
        </button>
        <IconButton
          label={if sound.is_on { "Turn the sound off" } else { "Turn the sound on" }}
          icon={if sound.is_on { icons.volume_2 } else { icons.volume_x }}
          on.click={sound.toggle()}
        />
        <IconButton
          label="How to play"
          icon={icons.circle_question_mark}
          on.click={@shows_manual = true}
        />
      </div>
    </header>
    <main>
      <tabs.Panel id="levels" class="puzzle">
        <UnreadNotice/>
        if puzzle.source is :shelf(id, _) {
          <Standing id={id}/>
        } else {
          <Brief key={puzzle.level.id}/>
        }
        <div class="stage">
          <Landscape/>
          <Controls/>
          <Report/>
        </div>
        <div class="desk">
          if build_desk.is_open { <Workbench/> } else { <Editor/><Lamps/><Crib/> }
        </div>
      </tabs.Panel>
    </main>
    if @shows_manual { <Manual on.close={@shows_manual = false}/> }
    if @shows_catalog { <Catalog on.close={@shows_catalog = false}/> }
    <ConfirmDialog/>
    <ToastList/>
    <Tooltips/>
  </div>
}
