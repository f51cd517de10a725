// The list of made and received landscapes, where new ones are started.
import icons { Icon }
import widgets/dialog { Dialog }
import ./design { Design, blank }
import ./game
import ./guide { Stars }
import ./level { par_label }
import ./shelf { Kept, max_kept }

pub view Catalog(on.close) {
  live open_design = game.own?.design else Design.of(game.level)

  fn start_from(design: Design) {
    if game.make(design) { on.close() }
  }

  <Dialog class="catalog" aria-label="Workshop" on.close={on.close()}>
    <header>
      <h2>"Workshop"</h2>
      <p class="muted">"{game.landscapes.size} of {max_kept} kept"</p>
      <button class="ghost icon" aria-label="Close" on.click={on.close()}>
        <Icon name={icons.x}/>
      </button>
    </header>
    <div class="starts">
      <button class="primary" on.click={start_from(blank)}>
        <Icon name={icons.plus}/>"New blank landscape"
      </button>
      <button on.click={start_from(@open_design)}>
        <Icon name={icons.copy_plus}/><span>"Copy “{game.level.title}”"</span>
      </button>
    </div>
    <p class="muted">"To copy another landscape, open it first."</p>
    <h3>"Made by you"</h3>
    if game.landscapes.is_empty() { <p class="muted">"You haven’t made any yet."</p> }
    <ul aria-label="Made by you" tabindex="-1">
      for id, kept in game.landscapes { <Listing id={id} kept={kept} on.open={on.close()}/> }
    </ul>
  </Dialog>
}

view Listing(id: Str, kept: Kept, on.open) {
  live title = kept.design.title

  action delete() {
    skip if running

    if await dialog.confirm(
      "Delete “{@title}”?",
      detail: "Its loops and stars go with it, and this can’t be undone.",
      accept: "Delete",
      is_destructive: true,
    ) {
      game.delete(id)
    }
  }

  <li>
    <button
      class="plain listing"
      aria-current={id == game.level.id}
      on.click={
        game.open(id)
        on.open()
      }
    >
      <b>{@title}</b>
      <small>{par_label(kept.par())}</small>
      <Stars count={kept.stars()}/>
    </button>
    <button class="ghost icon" aria-label="Delete {@title}" on.click={delete()}>
      <Icon name={icons.trash_2}/>
    </button>
  </li>
}
