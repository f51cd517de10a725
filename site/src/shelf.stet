// The landscapes that were made or received, as they're kept in the browser. Each holds its own
// loops, so that nothing here can touch the logbook of the twelve.
import json { Json }
import ./cards { Card }
import ./design { Design, counts }
import ./level { stars_for }
import ./program { Program }

pub const max_kept = 30

pub data Kept {
  design: Design,
  // The loop that's being edited.
  cards: List<Card> = [],
  // The last loop to become the best. It's kept while it doesn't count, in case it does again.
  best: List<Card>? = none,
}

pub fn Kept.loop_cards(self) -> List<Card> {
  Program(@cards.filter(card => @design.offers(card))).cards()
}

pub fn Kept.best_loop(self) -> List<Card>? {
  claim result == if @best is some(cards) and counts(cards, @design) { @best } else { none }

  cards = try @best
  if @design.is_crossed_by(cards) { cards } else { none }
}

pub fn Kept.par(self) -> Int? {
  claim result == @best_loop()?.size

  @best_loop()?.size
}

pub fn Kept.stars(self) -> Int {
  claim result == if @best_loop() is none { 0 } else { 3 }

  stars_for(@best_loop()?.size else return 0, @par())
}

pub data Shelf { landscapes: Map<Text, Kept> = Map() }

pub Shelf is Json

pub type Refusal = full

pub fn Refusal.text(self) -> Text {
  match self {
    :full => "There’s room for {max_kept} landscapes. Delete one to make room for another."
  }
}

// Every landscape but this one is as it was, with all its progress.
spec fn spares_others(before: Shelf, after: Shelf, id: Str) -> Bool {
  every other: Text {
    other == id or after.landscapes.get(other) == before.landscapes.get(other)
  }
}

pub fn Shelf.add(edit self, id: Str, design: Design) {
  require not @landscapes.has(id)

  claim fails == (old @landscapes.size >= 30)
  claim if fails { identical(self, old self) } else { @landscapes.get(id) == Kept { design } }
  claim spares_others(old self, self, id)

  if @landscapes.size >= max_kept { fail Refusal.full }
  @landscapes[id] = Kept { design }
}

pub fn Shelf.remove(edit self, id: Str) {
  claim not @landscapes.has(id) and spares_others(old self, self, id)

  @landscapes.retain((other, _) => other != id)
}

// Saves a design in place of the one that the maker saw. Returns false if another tab has changed
// or deleted the landscape since.
pub fn Shelf.redesign(edit self, id: Str, design: Design, seen: Design) -> Bool {
  spec before = old @landscapes.get(id)
  claim result == (before is some(kept) and kept.design == seen)
  claim spares_others(old self, self, id)

  // The best loop stays, so undoing the change brings back par, the stars and the link.
  claim if result and before is some(kept) {
    @landscapes.get(id)
      == Kept { ..kept, design, cards: kept.cards.filter(card => design.offers(card)) }
  } else {
    identical(self, old self)
  }

  edit kept = @landscapes.get(id) else return false
  if kept.design != seen { return false }
  kept.design = design
  kept.cards = kept.cards.filter(card => design.offers(card))
  true
}

// Saves the cards in place of the loop that the player saw on this design. Returns false if another
// tab has changed either since.
pub fn Shelf.keep_loop(edit self, id: Str, design: Design, cards: [Card], seen: [Card]) -> Bool {
  spec before = old @landscapes.get(id)
  claim result == (before is some(kept) and kept.design == design and kept.loop_cards() == seen)
  claim spares_others(old self, self, id)
  claim if result and before is some(kept) {
    @landscapes.get(id) == Kept { ..kept, cards }
  } else {
    identical(self, old self)
  }

  edit kept = @landscapes.get(id) else return false
  if kept.design != design or kept.loop_cards() != seen { return false }
  kept.cards = cards
  true
}

// The loop is tried on the landscape as it's saved, which may be newer than the one that was run.
pub fn Shelf.note_crossing(edit self, id: Str, cards: [Card]) {
  claim spares_others(old self, self, id)
  claim if old @landscapes.get(id) is some(kept)
      and counts(cards, kept.design)
      and not (kept.best_loop() is some(earlier) and earlier.size <= cards.size) {
    @landscapes.get(id) == Kept { ..kept, best: cards }
  } else {
    identical(self, old self)
  }

  edit kept = @landscapes.get(id) else return
  if kept.best_loop() is some(earlier) and earlier.size <= cards.size { return }
  if kept.design.is_crossed_by(cards) { kept.best = cards }
}
