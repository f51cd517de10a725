// What the cards, the conditions and the keys do.
import icons { Icon }
import widgets/dialog { Dialog }
import widgets/shortcuts
import ./cards { Action, Sign }
import ./editor { icon_for }
import ./keys
import ./puzzle
import ./ride
import ./shelf { max_kept }

pub view Manual(on.close) {
  <Dialog class="manual" aria-label="How to play" on.close={on.close()}>
    <header>
      <h2>"How to play"</h2>
      // This has no tooltip, which would take the Escape that's meant for the manual.
      <button class="ghost icon" aria-label="Close" on.click={on.close()}>
        <Icon name={icons.x}/>
      </button>
    </header>
    <p>
      "The railway has one engine and seven pieces of track. Write a loop of cards that lifts them "
      "from behind and lays them ahead. When the line reaches the station, the engine rolls in. "
      "A card that can’t be played strands it."
    </p>
    <p>"Match par for three stars, or come within two cards of it for two."</p>
    <h3>"Cards"</h3>
    <Actions actions={Action.all}/>
    <p class="aside">
      "Unlay is only for made and received landscapes. It needs an empty hook, and never takes the "
      "piece under the wheels. A loose piece stays where it lies, unless it has joined the line."
    </p>
    <h3>"Conditions"</h3>
    <p>
      "From the fifth landscape on, a card can be played only if, or unless, the crew sees one of these."
    </p>
    <dl>
      for sign in Sign.all { <dt>{sign.label}</dt><dd>{sign.help}</dd> }
    </dl>
    <Workshop/>
    <h3>"Keys"</h3>
    <shortcuts.Sheet commands={keys.commands}/>
  </Dialog>
}

view Workshop() {
  <h3>"The workshop"</h3>
  <p>
    "Press Workshop to start a landscape of your own, blank or as a copy of the one that’s open. "
    "It lists those that you’ve made or received, and keeps up to {max_kept}."
  </p>
  <dl>
    <dt>"Build"</dt>
    <dd>
      "Pick a tool and press the map, or drag to paint. With Choose, you can zoom and pan. The names, "
      "the track and what’s on offer are set below the tools. Build and Loop each have their own Undo."
    </dd>
    <dt>"By keys"</dt>
    <dd>
      "Tab to the map’s tiles. The arrows choose one, Enter or Space uses the tool, and Shift with an "
      "arrow paints on the way."
    </dd>
    <dt>"Track"</dt>
    <dd>
      "A landscape is sound, and can be run, when every piece on the ground has a tile of grass or bridge to itself."
    </dd>
    <dt>"Par"</dt>
    <dd>
      "It’s the length of your best loop. If a change spoils that loop, there’s no par until you undo "
      "the change or arrive again."
    </dd>
    <dt>"Share"</dt>
    <dd>
      "Once there’s a par, Copy link gives a link to send. Your friend gets the landscape and its par, "
      "but isn’t shown your loop, and can change only a copy."
    </dd>
  </dl>
}

view Actions(actions: [Action]) {
  <dl class="actions">
    for kind in actions {
      <dt><Icon name={icon_for(kind)}/>{kind.label}</dt><dd>{kind.help}</dd>
    }
  </dl>
}

// Fills whatever room the loop leaves.
pub view Crib() {
  <aside class="crib" aria-label="Reminders">
    <Actions actions={puzzle.level.actions}/>
  </aside>
}

pub view Lamps() {
  if puzzle.level.signs.is_empty() { return }

  <section class="lookout">
    <h3>"What the crew sees now"</h3>
    <ul class="lamps">
      for sign in puzzle.level.signs {
        is_seen = sign.is_seen(ride.railway, puzzle.level.land)
        <li class.lit={is_seen} data-tip={sign.help}>
          <i role="img" aria-label={if is_seen { "Seen" } else { "Not seen" }}></i>
          {sign.label}
        </li>
      }
    </ul>
  </section>
}
