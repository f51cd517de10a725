// The landscape and the loop that are on the screen. Both are copied out of what's saved, so that
// another tab can't change them under a journey. No other file has to know whether the logbook or
// the shelf saves them.
import ./atlas { levels }
import ./cards { Card }
import ./design { Design }
import ./program { Program }
import ./progress
import ./storeroom

// One of the twelve, or a landscape from the shelf as this tab last saw it.
pub type Source = atlas(index: Int) | shelf(id: Text, design: Design)

pub var source: Source = find(progress.book.open) else :atlas(0)

// Finding par takes a whole journey, so these keep it from being done for other landscapes' saves.
live kept = if @source is :shelf(id, _) { storeroom.landscapes.get(id) } else { none }
live kept_par = @kept?.par()

pub live level = match @source {
  :atlas(index) => levels[index]
  :shelf(id, design) => design.level(id, @kept_par)
}

live saved_loop: List<Card>? = match @source {
  :atlas(_) => progress.book.loop_for(@level).map(cards => Program(cards).cards())
  :shelf(_, _) => @kept?.loop_cards()
}

pub live best_loop: List<Card>? = match @source {
  :atlas(_) => progress.book.best_loop(@level)
  :shelf(_, _) => @kept?.best_loop()
}

pub var written = Program(newest_loop())
pub live loop_cards = @written.cards()

// Whether what's saved differs from what's on the screen, as it does after another tab's change.
pub live has_other_loop = @saved_loop is some(cards) and cards != @loop_cards
pub live has_other_design = @source is :shelf(_, design) and @kept?.design != design

pub fn find(id: Str) -> Source? {
  if storeroom.landscapes.get(id) is some(kept) { return :shelf(id, kept.design) }
  :atlas(try levels.find_where(it => it.id == id))
}

pub fn set_source(take source: Source) { @source = source }

pub fn newest_loop() -> List<Card> { @saved_loop else @level.first_cards() }

pub fn load_loop() { @written = Program(newest_loop()) }

// Returns false, and changes nothing, if the loop on the screen is out of date.
pub fn save_loop(take changed: Program) -> Bool {
  (open_level, cards, seen) = (@level, changed.cards(), @loop_cards)
  is_accepted = match @source {
    :atlas(_) => progress.change(it => it.keep_loop(open_level, cards, seen))
    :shelf(id, design) => storeroom.change(it => it.keep_loop(id, design, cards, seen))
  }

  if is_accepted { @written = changed }
  is_accepted
}

// Returns false, and changes nothing, if the design that was seen is out of date.
pub fn save_design(changed: Design, seen: Design) -> Bool {
  id = copy @level.id
  is_accepted = storeroom.change(it => it.redesign(id, changed, seen))
  if is_accepted { @source = :shelf(id, changed) }
  is_accepted
}

// The loop on the screen has arrived.
pub fn note_crossing() {
  (open_level, cards) = (@level, @loop_cards)
  match @source {
    :atlas(_) => progress.change(it => it.note_crossing(open_level, cards))
    :shelf(id, _) => storeroom.change(it => it.note_crossing(id, cards))
  }
}
