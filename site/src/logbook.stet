// What's kept in the browser between visits.
import json { Json }
import ./cards { Card }
import ./level { Level }
import ./program { Program }

pub data Logbook {
  // The id of the level that was last open.
  open: Text = "",
  // The labels of the cards in each level's loop.
  loops: Map<Text, List<Text>> = Map(),
  // The fewest cards that each level has been crossed with.
  best: Map<Text, Int> = Map(),
}

pub Logbook is Json

// A saved card that the level doesn't offer is left out.
pub fn Logbook.loop_for(self, level: Level) -> List<Card> {
  labels = @loops.get(level.id) else return level.first_cards()
  offered = level.offered_cards()
  labels.filter_map(label => offered.first_where(card => card.label() == label))
}

// Whether a loop is saved for this level, and would open as something other than these cards.
pub fn Logbook.has_other_loop(self, level: Level, cards: [Card]) -> Bool {
  @loops.has(level.id) and Program(@loop_for(level)).cards() != cards
}

// Saves the cards in place of the loop that the player saw. Returns false if another tab has saved
// a different one since.
pub fn Logbook.keep_loop(edit self, level: Level, cards: [Card], seen: [Card]) -> Bool {
  claim result == not old @has_other_loop(level, seen)
  claim if result {
    @loops.get(level.id) == cards.map(card => card.label())
  } else {
    identical(self, old self)
  }

  // Saving one loop never costs the player another loop, or a record.
  claim identical(self, Logbook { ..old self, loops: @loops })
  claim every id, labels in old @loops { id == level.id or @loops.get(id) == labels }

  if @has_other_loop(level, seen) { return false }
  @loops[level.id] = cards.map(card => card.label())
  true
}

pub fn Logbook.note_crossing(edit self, level_id: Str, card_count: Int) {
  claim @best.get(level_id) is some(best) and best <= card_count
  claim identical(self, Logbook { ..old self, best: @best })

  // No record is made up: it's this crossing's, or else it's as it was.
  claim every id, now in @best {
    (id == level_id and now == card_count) or (old @best).get(id) == now
  }

  // No record is ever lost or made worse.
  claim every id, before in old @best { @best.get(id) is some(now) and now <= before }

  @best[level_id] = min(card_count, @best.get(level_id) else card_count)
}

pub fn Logbook.stars(self, level: Level) -> Int {
  claim if @best.get(level.id) is some(best) {
    1 <= result <= 3
      and (result == 3) == (best <= level.par)
      and (result == 1) == (best - level.par > 2)
  } else {
    result == 0
  }

  level.stars_for(@best.get(level.id) else return 0)
}
