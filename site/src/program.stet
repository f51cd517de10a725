// The loop as the player edits it.
import extra/sortable/moves { Move }
import ./cards { Action, Card, Condition, Sign }

pub const max_cards = 14

// Whether a player who's offered these actions and signs could write this loop.
pub fn can_be_written(cards: [Card], actions: [Action], signs: [Sign]) -> Bool {
  cards.size <= max_cards and cards.all(card => card.is_offered(actions, signs))
}

// Two cards can be alike, so each is given an id to be dragged by.
pub data Line { key id: Int, card: Card }

pub type Program { pub readonly lines: List<Line> }
  claim @lines.size <= 14
  // No two lines share an id, so an edit to one card can't land on another.
  claim every id: Int { @lines.count(line => line.id == id) <= 1 }

pub fn Program.new(cards: [Card]) -> Program {
  claim result.cards() == cards[..min(cards.size, 14)]

  var program = Program { lines: [] }
  for card in cards { program.add(card) }
  program
}

pub fn Program.cards(self) -> List<Card> { @lines.map(line => line.card) }

pub fn Program.is_full(self) -> Bool { @lines.size >= max_cards }

pub fn Program.position_of(self, id: Int) -> Int? { @lines.find_where(line => line.id == id) }

pub fn Program.add(edit self, card: Card) {
  claim @cards() == if old @lines.size < 14 { old @cards() + [card] } else { old @cards() }

  if @is_full() { return }
  id = (@lines.map(line => line.id).max() else 0) + 1
  @lines.push(Line { id, card })
}

pub fn Program.remove(edit self, id: Int) { @lines.retain(line => line.id != id) }

pub fn Program.clear(edit self) { @lines.clear() }

pub fn Program.reorder(edit self, move: Move<Int>) {
  claim is_permutation(@lines, old @lines)

  move.apply(edit @lines, line => line.id)
}

pub fn Program.set_condition(edit self, id: Int, condition: Condition) {
  position = @position_of(id) else return
  @lines[position].card.condition = condition
}
