// Tells the player what was saved but couldn't be read when the page opened.
import ./bundle
import ./progress
import ./puzzle
import ./storage_keys { Folder }
import ./storeroom
import ./unread { Unread, set_aside }

// The notice has a line for each of these, in this order.
type Lost = logbook | bundle | landscape

fn Lost.line(self, count: Int) -> Text {
  match self {
    :logbook => "Your saved progress couldn’t be read, so the game has started afresh."
    :bundle => "Your workshop’s landscapes couldn’t be read."
    :landscape => "In your workshop, {count.with_noun("landscape", "landscapes")} couldn’t be read."
  }
}

// The workshop's text stays where it is, for a build that can read it, and is found again on each
// visit. So its dismissal is saved too, as a mark that's named for the text's copy. There's no mark
// if there was no room for a copy, or for the logbook, whose text is gone after the next save.
data Loss { lost: Lost, mark: Text? = none }

var losses = find_losses()

fn find_losses() -> List<Loss> {
  var found = List<Loss>()
  if progress.is_unreadable { found.push(Loss { lost: :logbook }) }
  if bundle.unreadable() is some(unread) { found.push(copy_aside(:bundle, unread)) }
  for unread in storeroom.unreadable() { found.push(copy_aside(:landscape, unread)) }
  found.filter(loss => not (loss.mark is some(mark) and Storage.get(:local, mark) is not none))
}

fn copy_aside(lost: Lost, unread: Unread) -> Loss {
  Loss { lost, mark: set_aside(unread.aside, unread.text).map(key => Folder.dismissed.key(key)) }
}

// A player who makes an edit has accepted the fresh start. The workshop's lines stay.
pub fn note_edit() { @losses.retain(loss => loss.lost != :logbook) }

// If a dismissal can't be saved, the notice just comes back on the next visit.
fn dismiss() {
  for loss in @losses {
    // Any save will do to make the logbook readable again.
    if loss.lost == :logbook { progress.note_open(puzzle.level.id) }
    if loss.mark is some(mark) { _ = Storage.set(:local, mark, "") }
  }

  @losses = []
}

pub view UnreadNotice() {
  if @losses.is_empty() { return }

  <div class="alert warning" role="alert">
    <div>
      for lost in Lost.all {
        count = @losses.count(loss => loss.lost == lost)
        if count > 0 { <p>{lost.line(count)}</p> }
      }
    </div>
    <button class="small" on.click={dismiss()}>"Dismiss"</button>
  </div>
}
