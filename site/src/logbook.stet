// What's kept in the browser between visits.
import json { Json }
import ./cards { Card }
import ./level { Level, stars_for }
import ./program { Program }

pub data Logbook {
  // The id of the level that was last open.
  open: Text = "",
  // The labels of the cards in each level's loop.
  loops: Map<Text, List<Text>> = Map(),
  // The fewest cards that each level has been crossed with.
  best: Map<Text, Int> = Map(),
  // The labels of the shortest loop that has arrived. A record that was set before these were kept
  // may be shorter still, or have no loop.
  best_loops: Map<Text, List<Text>> = Map(),
}

pub Logbook is Json

// A saved card that the level doesn't offer is left out.
fn read_cards(labels: [Text], level: Level) -> List<Card> {
  offered = level.offered_cards()
  labels.filter_map(label => offered.first_where(card => card.label() == label))
}

spec fn are_offered(cards: [Card], level: Level) -> Bool {
  every card in cards { level.offered_cards().has(card) }
}

proof fn labels_differ(a: Card, b: Card) { claim a == b or a.label() != b.label() }

proof fn reads_back(cards: [Card], level: Level) {
  claim if are_offered(cards, level) { read_cards(cards.map(card => card.label()), level) == cards }

  last = cards.last() else return
  reads_back(cards[..cards.size - 1], level)
  prove every other in level.offered_cards() { other == last or other.label() != last.label() } by {
    labels_differ(other, last)
  }
}

pub fn Logbook.loop_for(self, level: Level) -> List<Card>? {
  read_cards(try @loops.get(level.id), level)
}

// Saved text can be changed by hand, so the loop is tried before it's believed.
pub fn Logbook.best_loop(self, level: Level) -> List<Card>? {
  claim if result is some(cards) { level.is_crossed_by(cards) and cards.size <= 14 }

  cards = Program(read_cards(try @best_loops.get(level.id), level)).cards()
  if level.is_crossed_by(cards) { cards } else { none }
}

// Whether a loop is saved for this level, and would open as something other than these cards.
pub fn Logbook.has_other_loop(self, level: Level, cards: [Card]) -> Bool {
  @loop_for(level) is some(saved) and Program(saved).cards() != cards
}

// Saves the cards in place of the loop that the player saw. Returns false if another tab has saved
// a different one since.
pub fn Logbook.keep_loop(edit self, level: Level, cards: [Card], seen: [Card]) -> Bool {
  claim result == not old @has_other_loop(level, seen)
  claim if result {
    @loops.get(level.id) == cards.map(card => card.label())
  } else {
    identical(self, old self)
  }

  // Saving one loop never costs the player another loop, or a record.
  claim identical(self, Logbook { ..old self, loops: @loops })
  claim every id, labels in old @loops { id == level.id or @loops.get(id) == labels }

  if @has_other_loop(level, seen) { return false }
  @loops[level.id] = cards.map(card => card.label())
  true
}

pub fn Logbook.note_crossing(edit self, level: Level, cards: [Card]) {
  require level.journey(cards).ending == :arrived

  claim @best.get(level.id) is some(best) and best <= cards.size
  claim identical(self, Logbook { ..old self, best: @best, best_loops: @best_loops })

  // No record is made up: it's this crossing's, or else it's as it was.
  claim every id, now in @best {
    (id == level.id and now == cards.size) or (old @best).get(id) == now
  }

  // No record is ever lost or made worse.
  claim every id, before in old @best { @best.get(id) is some(now) and now <= before }

  // This becomes the best loop unless there's one that's as short, whatever the record is.
  claim if old @best_loop(level) is some(earlier) and earlier.size <= cards.size {
    identical(@best_loops, old @best_loops)
  } else {
    @best_loops.get(level.id) == cards.map(card => card.label())
  }

  // So after any loop that a player can write has crossed, there's one as short to bring back.
  claim if are_offered(cards, level) and cards.size <= 14 {
    @best_loop(level) is some(now)
      and now.size <= cards.size
      and (now == cards or now == old @best_loop(level))
  }

  // Crossing one level neither costs another its best loop, nor gives it one.
  claim every id: Text {
    id == level.id or @best_loops.get(id) == (old @best_loops).get(id)
  }

  @best[level.id] = min(cards.size, @best.get(level.id) else cards.size)
  if @best_loop(level) is some(earlier) and earlier.size <= cards.size { return }
  @best_loops[level.id] = cards.map(card => card.label())
  proof reads_back(cards, level)
}

pub fn Logbook.stars(self, level: Level) -> Int {
  claim if @best.get(level.id) is some(best) and level.par is some(par) {
    1 <= result <= 3 and (result == 3) == (best <= par) and (result == 1) == (best - par > 2)
  } else {
    result == 0
  }

  stars_for(@best.get(level.id) else return 0, level.par)
}
