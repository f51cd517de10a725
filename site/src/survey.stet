// Whether a landscape is sound: every piece on the ground has a tile of grass or bridge to itself.
import ./land { Ground, Land }
import ./railway { Railway }
import ./rulebook
import ./track { Laid }

// A piece lies on the wrong ground, or on the tile of the piece that has this number.
pub type Flaw = lies_on(Ground) | shares_with(Int)

pub data Fault { laid: Laid, flaw: Flaw }

// This piece is on grass or a bridge, and none before it is on the same tile.
spec fn is_well_placed(pieces: [Laid], i: Int, land: Land) -> Bool {
  land.at(pieces[i].entry.tile) is :grass | :bridge
    and every earlier in 0..i { pieces[earlier].entry.tile != pieces[i].entry.tile }
}

pub spec fn is_sound(start: Railway, land: Land) -> Bool {
  every i in 0..start.on_ground().size { is_well_placed(start.on_ground(), i, land) }
}

pub fn first_fault(start: Railway, land: Land) -> Fault? {
  claim (result is none) == is_sound(start, land)

  // The piece that's named is the first at fault, and the reason is true.
  spec placed = start.on_ground()
  claim if result is some(fault) {
    any at, laid in placed {
      laid == fault.laid
        and not is_well_placed(placed, at, land)
        and every earlier in 0..at { is_well_placed(placed, earlier, land) }
    }
  }

  claim if result is some(fault) {
    match fault.flaw {
      :lies_on(ground) =>
        land.at(fault.laid.entry.tile) == ground and ground is not :grass | :bridge
      :shares_with(number) => any other in placed {
        other.piece.number == number and other.entry.tile == fault.laid.entry.tile
      }
    }
  }

  // The proofs about a journey ask this of its start.
  claim if result is none { rulebook.is_well_laid(start, land) }

  pieces = start.on_ground()
  for at, laid in pieces {
    ground = land.at(laid.tile())
    if ground is not :grass | :bridge { return Fault { laid, flaw: :lies_on(ground) } }
    if pieces[..at].first_where(other => other.tile() == laid.tile()) is some(other) {
      return Fault { laid, flaw: :shares_with(other.piece.number) }
    }
  }

  none
}

pub fn Fault.text(self) -> Text {
  place = match @flaw {
    :lies_on(:water) => "on water"
    :lies_on(:station) => "on the station"
    :lies_on(:outside) => "off the map"
    :lies_on(ground) => "on a {ground.name}"
    :shares_with(number) => "on piece {number}’s tile"
  }

  "Piece {@laid.piece.number} is {place}."
}
