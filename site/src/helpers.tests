import ./cards { Action, Card, Sign, conditions }

pub fn every_card() -> List<Card> {
  Action.all.flat_map(action => conditions(Sign.all).map(condition => Card { action, condition }))
}

// Reads a loop such as "Lift, Flip if dead end".
pub fn loop_of(text: Str) -> List<Card> {
  text.split_text(", ").list().map(label => {
    every_card().first_where(card => card.label() == label) else panic("there's no such card")
  })
}
