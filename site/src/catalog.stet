// The list of made and received landscapes, where new ones are started.
import icons { Icon }
import widgets/dialog { Dialog }
import ./design { Design, blank }
import ./game
import ./guide { Stars }
import ./level { par_label }
import ./puzzle
import ./shelf { Kept, max_kept }
import ./storeroom

pub view Catalog(on.close) {
  live open_design = match puzzle.source {
    :atlas(_) => Design.of(puzzle.level)
    :shelf(_, design) => design
  }

  fn start_from(design: Design) {
    if game.make(design) { on.close() }
  }

  <Dialog class="catalog" aria-label="Workshop" on.close={on.close()}>
    <header>
      <h2>"Workshop"</h2>
      <p class="muted">"{storeroom.landscapes.size} of {max_kept} kept"</p>
      <button class="ghost icon" aria-label="Close" on.click={on.close()}>
        <Icon name={icons.x}/>
      </button>
    </header>
    <div class="starts">
      <button class="primary" on.click={start_from(blank)}>
        <Icon name={icons.plus}/>"New blank landscape"
      </button>
      <button on.click={start_from(@open_design)}>
        <Icon name={icons.copy_plus}/><span>"Copy “{puzzle.level.title}”"</span>
      </button>
    </div>
    <p class="muted">"To copy another landscape, open it first."</p>
    <Listings heading="Made by you" advice="You haven’t made any yet." on.open={on.close()}/>
    <Listings
      heading="Received"
      advice="Open a friend’s link, and its landscape will be here."
      are_received
      on.open={on.close()}
    />
  </Dialog>
}

view Listings(heading: Str, advice: Str, are_received: Bool = false, on.open) {
  live listed = storeroom.landscapes.filter((_, kept) => kept.is_received() == are_received)

  <h3>{heading}</h3>
  if @listed.is_empty() { <p class="muted">{advice}</p> }
  <ul aria-label={heading} tabindex="-1">
    for id, kept in @listed { <Listing id={id} kept={kept} on.open={on.open()}/> }
  </ul>
}

view Listing(id: Str, kept: Kept, on.open) {
  live title = kept.design.title

  action delete() {
    skip if running

    if await dialog.confirm(
      "Delete “{@title}”?",
      detail: "Its loops and stars go with it, and this can’t be undone.",
      accept: "Delete",
      is_destructive: true,
    ) {
      game.delete(id)
    }
  }

  <li>
    <button
      class="plain listing"
      aria-current={id == puzzle.level.id}
      on.click={
        game.open(id)
        on.open()
      }
    >
      <b>{@title}</b>
      <small>{par_label(kept.par())}</small>
      <Stars count={kept.stars()}/>
    </button>
    <button class="ghost icon" aria-label="Delete {@title}" on.click={delete()}>
      <Icon name={icons.trash_2}/>
    </button>
  </li>
}
