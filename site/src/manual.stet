// What the cards, the conditions and the keys do.
import icons { Icon }
import widgets/dialog { Dialog }
import widgets/shortcuts
import ./cards { Action, Sign }
import ./editor { icon_for }
import ./game
import ./keys

pub view Manual(on.close) {
  <Dialog class="manual" aria-label="How to play" on.close={on.close()}>
    <header>
      <h2>"How to play"</h2>
      // This has no tooltip, which would take the Escape that's meant for the manual.
      <button class="ghost icon" aria-label="Close" on.click={on.close()}>
        <Icon name={icons.x}/>
      </button>
    </header>
    <p>
      "The railway has one engine and seven pieces of track. Write a loop of cards that lifts them "
      "from behind and lays them ahead. When the line reaches the station, the engine rolls in. "
      "A card that can’t be played strands it."
    </p>
    <p>"Match par for three stars, or come within two cards of it for two."</p>
    <h3>"Cards"</h3>
    <Actions actions={Action.all}/>
    <h3>"Conditions"</h3>
    <p>
      "From the fifth landscape on, a card can be played only if, or unless, the crew sees one of these."
    </p>
    <dl>
      for sign in Sign.all { <dt>{sign.label}</dt><dd>{sign.help}</dd> }
    </dl>
    <h3>"Keys"</h3>
    <shortcuts.Sheet commands={keys.commands}/>
  </Dialog>
}

view Actions(actions: [Action]) {
  <dl class="actions">
    for kind in actions {
      <dt><Icon name={icon_for(kind)}/>{kind.label}</dt><dd>{kind.help}</dd>
    }
  </dl>
}

// Fills whatever room the loop leaves.
pub view Crib() {
  <aside class="crib" aria-label="Reminders">
    <Actions actions={game.level.actions}/>
  </aside>
}

pub view Lamps() {
  if game.level.signs.is_empty() { return }

  <section class="lookout">
    <h3>"What the crew sees now"</h3>
    <ul class="lamps">
      for sign in game.level.signs {
        is_seen = sign.is_seen(game.railway, game.level.land)
        <li class.lit={is_seen} data-tip={sign.help}>
          <i role="img" aria-label={if is_seen { "Seen" } else { "Not seen" }}></i>
          {sign.label}
        </li>
      }
    </ul>
  </section>
}
