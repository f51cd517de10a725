// The choice of landscapes, and what there is to say about the one that's open.
import widgets/tabs { Tabs }
import ./atlas { levels }
import ./game

pub view LevelPicker() {
  <div class="levels">
    <Tabs
      id="levels"
      aria-label="Landscapes"
      items={List.filled_by(levels.size, index => index)}
      selected={game.level_index}
      on.select={game.open_level(value)}
    >
      view label(index) {
        stars = game.book.stars(levels[index])
        <span class="halt" class.crossed={stars > 0} data-tip={levels[index].title}>
          "{index + 1}"
        </span>
        <span class="sr-only">{levels[index].title}</span>
        <Stars count={stars}/>
      }
    </Tabs>
  </div>
}

pub view Stars(count: Int) {
  <span class="stars" role="img" aria-label="{count} of 3 stars">
    for star in 0..3 { <span class.earned={star < count}>"★"</span> }
  </span>
}

pub view FreshStart() {
  if game.has_started_afresh {
    <div class="alert warning" role="alert">
      <p>"Your saved progress couldn’t be read, so the game has started afresh."</p>
      <button class="small" on.click={game.accept_fresh_start()}>"Dismiss"</button>
    </div>
  }
}

pub view Brief() {
  var shows_hint = false

  <section class="brief">
    <header>
      <h2>{game.level.title}</h2>
      <button class="plain" aria-expanded={@shows_hint} on.click={@shows_hint = not @shows_hint}>
        "Hint"
      </button>
    </header>
    <p>{game.level.brief}</p>
    if @shows_hint { <p class="clue">{game.level.hint}</p> }
  </section>
}
