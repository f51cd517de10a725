// The loop as the player edits it.
import ./cards { Card, Condition }

pub const max_cards = 14

// Two cards can be alike, so each is given an id to be dragged by.
pub data Line { key id: Int, card: Card }

pub data Program { lines: List<Line> }

pub fn Program.new(cards: [Card]) -> Program {
  var program = Program { lines: [] }
  for card in cards { program.add(card) }
  program
}

pub fn Program.cards(self) -> List<Card> { @lines.map(line => line.card) }

pub fn Program.is_full(self) -> Bool { @lines.size >= max_cards }

pub fn Program.position_of(self, id: Int) -> Int? { @lines.find_where(line => line.id == id) }

pub fn Program.add(edit self, card: Card) {
  if @is_full() { return }
  id = (@lines.map(line => line.id).max() else 0) + 1
  @lines.push(Line { id, card })
}

pub fn Program.remove(edit self, id: Int) { @lines.retain(line => line.id != id) }

pub fn Program.set_condition(edit self, id: Int, condition: Condition) {
  position = @position_of(id) else return
  @lines[position].card.condition = condition
}
