// A puzzle: a landscape, a railway in it, and the cards that may be used to cross it.
import ./cards { Action, Card, Sign, conditions }
import ./journey { Journey, set_out, travel }
import ./land { Land }
import ./program { can_be_written }
import ./railway { Railway }
import ./rulebook
import ./survey { first_fault, is_sound }

// Every landscape is this size.
pub const columns = 21
pub const rows = 15

// The side of the station that its sign is on. It's picked by eye for the twelve, and
// signboard.stet finds the clearest for the others.
pub type SignSide = above | below | clearest

pub data Level {
  // The player's work is saved under this, so it mustn't change.
  key id: Text,
  title: Text,
  station_name: Text,
  brief: Text,
  hint: Text,
  // The number of cards in the loop that the hint leads to. A shorter loop may cross it too. A
  // made landscape has no par until its maker has crossed it.
  par: Int?,
  // Unlay is only for made and received landscapes.
  actions: List<Action> = [:lift, :swing_left, :swing_right, :flip, :swap, :lay, :drive],
  signs: List<Sign> = Sign.all,
  // The loop that the player is given to improve on.
  first_actions: List<Action> = [:lift, :swing_left, :lay, :swing_left, :drive],
  is_foggy: Bool = false,
  sign_side: SignSide = :above,
  start: Railway,
  land: Land,
}

pub fn Level.first_cards(self) -> List<Card> { @first_actions.map(action => Card { action }) }

pub fn Level.offered_cards(self) -> List<Card> {
  claim every card in result { card.is_offered(@actions, @signs) }

  @actions.flat_map(action => conditions(@signs).map(condition => Card { action, condition }))
}

pub fn Level.journey(self, cards: [Card]) -> Journey {
  claim if is_sound(@start, @land) {
    result == travel(@start, cards, @land) and rulebook.is_well_laid(@start, @land)
  } else {
    result.steps.is_empty()
      and result.ending is :unsound(fault)
      and first_fault(@start, @land) == fault
  }

  set_out(@start, cards, @land)
}

// Whether a player could write this loop here, run it and see it arrive.
pub fn Level.is_crossed_by(self, cards: [Card]) -> Bool {
  claim result
    == (is_sound(@start, @land)
      and cards.size <= 14
      and travel(@start, cards, @land).ending == :arrived
      and every card in cards { card.is_offered(@actions, @signs) })

  can_be_written(cards, @actions, @signs) and @journey(cards).ending == :arrived
}

pub fn stars_for(card_count: Int, par: Int?) -> Int {
  target = par else return 0
  if card_count <= target { 3 } else if card_count <= target + 2 { 2 } else { 1 }
}

pub fn par_label(par: Int?) -> Text { "par {par else return "no par"}" }
