// The landscapes that were made or received, as they're kept in the browser. Each holds its own
// loops, so that nothing here can touch the logbook of the twelve.
import json { Json }
import ./cards { Card }
import ./design { Design, counts }
import ./level { stars_for }
import ./link { Parcel }
import ./program { Program }

pub const max_kept = 30

pub data Kept {
  design: Design,
  // The loop that's being edited.
  cards: List<Card> = [],
  // The last loop to become the best. It's kept while it doesn't count, in case it does again.
  best: List<Card>? = none,
  // A received landscape has the loop that came with it, which is only for passing it on.
  senders_loop: List<Card>? = none,
}

pub Kept is Json { is_saved = true }

pub fn Kept.is_received(self) -> Bool { @senders_loop is not none }

pub fn Kept.loop_cards(self) -> List<Card> {
  Program(@cards.filter(card => @design.offers(card))).cards()
}

pub fn Kept.best_loop(self) -> List<Card>? {
  claim result == if @best is some(cards) and counts(cards, @design) { @best } else { none }

  cards = try @best
  if @design.is_crossed_by(cards) { cards } else { none }
}

pub fn Kept.par(self) -> Int? {
  claim result == if @senders_loop is some(cards) { cards.size } else { @best_loop()?.size }

  @par_loop()?.size
}

fn Kept.par_loop(self) -> List<Card>? {
  if @is_received() { @senders_loop } else { @best_loop() }
}

pub fn Kept.stars(self) -> Int {
  claim if @best_loop() is some(best) and @par() is some(par) {
    1 <= result <= 3
      and (result == 3) == (best.size <= par)
      and (result == 1) == (best.size > par + 2)
  } else {
    result == 0
  }

  stars_for(@best_loop()?.size else return 0, @par())
}

// What's put in a link. Even a sender's loop is tried again, since saved text can be changed by
// hand.
pub fn Kept.parcel(self) -> Parcel? {
  claim if result is some(parcel) {
    parcel.design == @design and counts(parcel.cards, @design) and parcel.cards.size == @par()
  }

  claim (result is not none)
    == if @senders_loop is some(cards) { counts(cards, @design) } else { @par() is not none }

  cards = try @par_loop()
  if @design.is_crossed_by(cards) { Parcel { design: @design, cards } } else { none }
}

pub data Shelf { landscapes: Map<Text, Kept> = Map() }

pub type Refusal = full | damaged | uncrossed

pub fn Refusal.text(self) -> Text {
  match self {
    :full => "There’s room for {max_kept} landscapes. Delete one to make room for another."
    :damaged => "That link is damaged or incomplete, so no landscape was added."
    :uncrossed =>
      "That link’s landscape is unsound, or can’t be crossed at its par, so it wasn’t added."
  }
}

// Every landscape but this one is as it was, with all its progress.
spec fn spares_others(before: Shelf, after: Shelf, id: Str) -> Bool {
  every other: Text {
    other == id or after.landscapes.get(other) == before.landscapes.get(other)
  }
}

// Follows each landscape's saved text, by id, from what it was to what it is now. If the new text
// can't be read, the landscape stays as this tab had it.
pub fn Shelf.take_in(edit self, earlier: Map<Text, Text>, now: Map<Text, Text>) {
  // What becomes of a landscape depends on its own text, and on no other's.
  claim every id: Text {
    @landscapes.get(id)
      == if now.get(id) == earlier.get(id) {
        (old @landscapes).get(id)
      } else if now.get(id) is some(text) {
        if json.try_decode<Kept>(text) is some(kept) {
          some(kept)
        } else {
          (old @landscapes).get(id)
        }
      } else {
        none
      }
  }

  @landscapes.retain((id, _) => now.has(id) or not earlier.has(id))
  for id, text in now {
    if earlier.get(id) != text and json.try_decode<Kept>(text) is some(kept) {
      @landscapes[id] = kept
    }
  }
}

pub fn Shelf.add(edit self, id: Str, design: Design) {
  require not @landscapes.has(id)

  claim fails == (old @landscapes.size >= 30)
  claim if fails { identical(self, old self) } else { @landscapes.get(id) == Kept { design } }
  claim spares_others(old self, self, id)

  if @landscapes.size >= max_kept { fail Refusal.full }
  @landscapes[id] = Kept { design }
}

// Whether this is that landscape, already received at that par.
fn Kept.came_as(self, parcel: Parcel) -> Bool {
  @design == parcel.design and @senders_loop?.size == parcel.cards.size
}

// Returns the id of the landscape to open, which is this one unless it was received before.
pub fn Shelf.receive(edit self, id: Str, parcel: Parcel) -> Text {
  require not @landscapes.has(id)

  spec is_known = any _, kept in old @landscapes {
    kept.design == parcel.design and kept.is_received() and kept.par() == parcel.cards.size
  }

  claim succeeds
    == (counts(parcel.cards, parcel.design) and (is_known or old @landscapes.size < 30))
  claim if succeeds {
    @landscapes.get(result) is some(kept)
      and kept.design == parcel.design
      and kept.is_received()
      and kept.par() == parcel.cards.size
  }

  claim if fails or is_known {
    identical(self, old self)
  } else {
    @landscapes.get(id) == Kept { design: parcel.design, senders_loop: parcel.cards }
  }

  claim spares_others(old self, self, id)

  if not parcel.design.is_crossed_by(parcel.cards) { fail Refusal.uncrossed }
  for known, kept in @landscapes {
    if kept.came_as(parcel) { return known }
  }

  if @landscapes.size >= max_kept { fail Refusal.full }
  @landscapes[id] = Kept { design: parcel.design, senders_loop: parcel.cards }
  id
}

pub fn Shelf.remove(edit self, id: Str) {
  claim not @landscapes.has(id) and spares_others(old self, self, id)

  @landscapes.retain((other, _) => other != id)
}

// Saves a design in place of the one that the maker saw. Returns false if another tab has changed
// or deleted the landscape since, or if it's a received one.
pub fn Shelf.redesign(edit self, id: Str, design: Design, seen: Design) -> Bool {
  spec before = old @landscapes.get(id)
  claim result == (before is some(kept) and kept.design == seen and not kept.is_received())
  claim spares_others(old self, self, id)

  // The best loop stays, so undoing the change brings back par, the stars and the link.
  claim if result and before is some(kept) {
    @landscapes.get(id)
      == Kept { ..kept, design, cards: kept.cards.filter(card => design.offers(card)) }
  } else {
    identical(self, old self)
  }

  edit kept = @landscapes.get(id) else return false
  if kept.design != seen or kept.is_received() { return false }
  kept.design = design
  kept.cards = kept.cards.filter(card => design.offers(card))
  true
}

// Saves the cards in place of the loop that the player saw on this design. Returns false if another
// tab has changed either since.
pub fn Shelf.keep_loop(edit self, id: Str, design: Design, cards: [Card], seen: [Card]) -> Bool {
  spec before = old @landscapes.get(id)
  claim result == (before is some(kept) and kept.design == design and kept.loop_cards() == seen)
  claim spares_others(old self, self, id)
  claim if result and before is some(kept) {
    @landscapes.get(id) == Kept { ..kept, cards }
  } else {
    identical(self, old self)
  }

  edit kept = @landscapes.get(id) else return false
  if kept.design != design or kept.loop_cards() != seen { return false }
  kept.cards = cards
  true
}

// The loop is tried on the landscape as it's saved, which may be newer than the one that was run.
pub fn Shelf.note_crossing(edit self, id: Str, cards: [Card]) {
  claim spares_others(old self, self, id)
  claim if old @landscapes.get(id) is some(kept)
      and counts(cards, kept.design)
      and not (kept.best_loop() is some(earlier) and earlier.size <= cards.size) {
    @landscapes.get(id) == Kept { ..kept, best: cards }
  } else {
    identical(self, old self)
  }

  edit kept = @landscapes.get(id) else return
  if kept.best_loop() is some(earlier) and earlier.size <= cards.size { return }
  if kept.design.is_crossed_by(cards) { kept.best = cards }
}
