// The choice of landscapes, and what there is to say about the one that's open.
import widgets/tabs { Tabs }
import ./atlas { levels }
import ./build_desk
import ./game
import ./post { CopyLink }
import ./progress
import ./puzzle
import ./storeroom

pub view LevelPicker() {
  <div class="levels">
    <Tabs
      id="levels"
      aria-label="Landscapes"
      items={List.filled_by(levels.size, index => index)}
      selected={if puzzle.source is :atlas(index) { index } else { -1 }}
      on.select={game.open_level(value)}
    >
      view label(index) {
        stars = progress.book.stars(levels[index])
        <span class="halt" class.crossed={stars > 0} data-tip={levels[index].title}>
          "{index + 1}"
        </span>
        <span class="sr-only">{levels[index].title}</span>
        <Stars count={stars}/>
      }
    </Tabs>
  </div>
}

pub view Stars(count: Int) {
  <span class="stars" role="img" aria-label="{count} of 3 stars">
    for star in 0..3 { <span class.earned={star < count}>"★"</span> }
  </span>
}

pub view Brief() {
  var shows_hint = false

  <section class="brief">
    <header>
      <h2>{puzzle.level.title}</h2>
      <button class="plain" aria-expanded={@shows_hint} on.click={@shows_hint = not @shows_hint}>
        "Hint"
      </button>
    </header>
    <p>{puzzle.level.brief}</p>
    if @shows_hint { <p class="clue">{puzzle.level.hint}</p> }
  </section>
}

// A name that's longer than any of the twelve's is set in smaller type.
pub fn is_long(name: Str) -> Bool { name.char_count() > 17 }

// A landscape from the shelf has no brief and no hint, so this says how it stands.
pub view Standing(id: Str) {
  live found = storeroom.landscapes.get(id)

  kept = @found else return

  <section class="brief">
    <header>
      <h2 class.long={is_long(puzzle.level.title)}>{puzzle.level.title}</h2>
      <Stars count={kept.stars()}/>
    </header>
    <p>
      if puzzle.level.par is some(par) {
        if kept.is_received() {
          "Received from its maker, whose par is {par}."
        } else {
          "Par is {par}, the length of your best loop."
        }
      } else {
        "No par yet. Cross it to set par and get a link."
      }
    </p>
    <div class="deeds">
      if not kept.is_received() { <DeskSwitch/> }
      <CopyLink parcel={kept.parcel()}/>
    </div>
  </section>
}

view DeskSwitch() {
  <div class="segmented" role="group" aria-label="Desk">
    for (label, builds) in [("Build", true), ("Loop", false)] key label {
      <button
        class="small"
        aria-pressed={build_desk.is_open == builds}
        on.click={build_desk.set_open(builds)}
      >
        {label}
      </button>
    }
  </div>
}
