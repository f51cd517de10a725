// The cards that a loop is written in, and what each one does to the railway.
import ./land { Land }
import ./railway { Railway, Snag }
import ./rulebook

pub table Action | label: Str    | help: Str {
  lift           | "Lift"        | "Take up the rearmost piece. The crane must point behind."
  swing_left     | "Swing left"  | "Swing the crane end for end, over the engine’s left side."
  swing_right    | "Swing right" | "Swing the crane end for end, over the engine’s right side."
  flip           | "Flip"        | "Turn over the piece on the hook, so that a curve bends the other way."
  swap           | "Swap"        | "Trade what’s on the hook for what’s aboard. One of them may be empty."
  lay            | "Lay"         | "Set the piece down at the head of the line. The crane must point ahead."
  unlay          | "Unlay"       | "Take back the piece at the head of the line. The crane must point ahead."
  drive          | "Drive"       | "Roll forward by one piece."
}

// Something that the crew can look at before they play a card.
pub table Sign | label: Str      | help: Str {
  straight     | "straight"      | "The piece on the hook is straight."
  left_curve   | "left curve"    | "The piece on the hook bends left."
  right_curve  | "right curve"   | "The piece on the hook bends right."
  dead_end     | "dead end"      | "If it were laid now, the piece on the hook would point at water, a tree, a house or the map’s edge."
  tree_left    | "tree on left"  | "A tree stands beside the engine, on its left."
  tree_right   | "tree on right" | "A tree stands beside the engine, on its right."
  rail_behind  | "rail behind"   | "There’s a piece behind the engine, free to be lifted."
}

pub type Condition = always | when(Sign) | unless(Sign)

pub data Card { action: Action, condition: Condition = :always }

pub fn Condition.label(self) -> Text {
  match self {
    :always => "always"
    :when(sign) => "if {sign.label}"
    :unless(sign) => "unless {sign.label}"
  }
}

// Every condition that can be made from these signs.
pub fn conditions(signs: [Sign]) -> List<Condition> {
  [Condition.always]
    + signs.map(sign => Condition.when(sign))
    + signs.map(sign => Condition.unless(sign))
}

pub fn Card.label(self) -> Text {
  if @condition == :always { @action.label } else { "{@action.label} {@condition.label()}" }
}

pub fn Card.is_offered(self, actions: [Action], signs: [Sign]) -> Bool {
  actions.has(@action) and match @condition {
    :always => true
    :when(sign) | :unless(sign) => signs.has(sign)
  }
}

pub fn Sign.is_seen(self, railway: Railway, land: Land) -> Bool {
  claim result == rulebook.shows(self, railway, land)

  match self {
    :straight => railway.hook?.shape == :straight
    :left_curve => railway.hook?.shape == :left
    :right_curve => railway.hook?.shape == :right
    :dead_end => is_dead_end(railway, land)
    :tree_left => railway.tree_beside(:left, land) is not none
    :tree_right => railway.tree_beside(:right, land) is not none
    :rail_behind => railway.engine_at > 0
  }
}

pub fn is_dead_end(railway: Railway, land: Land) -> Bool {
  laid = railway.next_laid() else return false
  not land.at(laid.exit().tile).bears_track
}

pub fn Condition.holds(self, railway: Railway, land: Land) -> Bool {
  claim result == rulebook.is_met(self, railway, land)

  match self {
    :always => true
    :when(sign) => sign.is_seen(railway, land)
    :unless(sign) => not sign.is_seen(railway, land)
  }
}

// Fails with a Snag if the action can't be done.
pub fn Action.perform(self, edit railway: Railway, land: Land) {
  // Only driving changes what's under the wheels, and then the two ends match.
  claim if self == :drive and succeeds {
    railway.under_wheels().entry == (old railway.under_wheels()).exit()
  } else {
    railway.under_wheels() == old railway.under_wheels()
  }

  claim if fails { identical(railway, old railway) }
  claim succeeds == rulebook.allows(self, old railway, land)
  claim if succeeds { rulebook.leads(self, old railway, railway) }
  claim if fails Snag(snag) { rulebook.is_reason(snag, self, railway, land) }

  // Whatever the rulebook allows, no card may do these harms.
  claim rulebook.has_same_pieces(old railway, railway)
  claim if rulebook.is_well_laid(old railway, land) { rulebook.is_well_laid(railway, land) }
  claim if self == :unlay and rulebook.is_well_laid(old railway, land) {
    railway.loose == old railway.loose
  }

  match self {
    :lift => railway.lift()
    :swing_left => railway.swing(:left, land)
    :swing_right => railway.swing(:right, land)
    :flip => railway.flip()
    :swap => railway.swap()
    :lay => railway.lay(land)
    :unlay => railway.unlay()
    :drive => railway.drive()
  }
}
