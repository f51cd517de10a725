// What each card may do, as the manual tells it. Only claims use these. They're written apart from
// the railway's own methods, so that one slip can't change both.
import ./cards { Action, Condition, Sign }
import ./grid { Tile }
import ./land { Land }
import ./railway { Facing, Railway, Snag }
import ./track { Joint, Laid, Piece, Side }

pub spec fn allows(action: Action, railway: Railway, land: Land) -> Bool {
  match action {
    :lift => railway.hook is none and railway.crane == :behind and railway.engine_at > 0
    :swing_left => not has_tree(railway, :left, land)
    :swing_right => not has_tree(railway, :right, land)
    :flip => railway.hook is not none
    :swap => railway.hook is not none or railway.deck is not none
    :lay => {
      target = head(railway).tile
      railway.hook is not none
        and railway.crane == :ahead
        and land.at(target).is_firm()
        and not has_track(railway, target)
    }
    :unlay => railway.hook is none and railway.crane == :ahead and not stands_on_head(railway)
    :drive => railway.engine_at < railway.line.size - 1
  }
}

// The snag is a true reason for refusing the action, and any tile that it names is the one at
// fault.
pub spec fn is_reason(snag: Snag, action: Action, railway: Railway, land: Land) -> Bool {
  target = head(railway).tile
  match snag {
    :hook_full => action is :lift | :unlay and railway.hook is not none
    :hook_empty => action is :flip | :lay and railway.hook is none
    :nothing_to_swap => action == :swap and railway.hook is none and railway.deck is none
    :facing_ahead => action == :lift and railway.crane == :ahead
    :facing_behind => action == :lay and railway.crane == :behind
    :facing_behind_to_unlay =>
      action == :unlay and railway.hook is none and railway.crane == :behind
    :under_wheels => action == :lift and railway.engine_at == 0
    :head_under_wheels => action == :unlay
      and railway.hook is none
      and railway.crane == :ahead
      and stands_on_head(railway)
    :tree_in_the_way(tile) => land.at(tile) == :tree
      and ((action == :swing_left and alongside(railway, :left).has(tile))
        or (action == :swing_right and alongside(railway, :right).has(tile)))
    :bad_ground(ground, tile) =>
      action == :lay and tile == target and land.at(tile) == ground and not ground.is_firm()
    :track_in_the_way(tile) => action is :lay | :drive
      and tile == target
      and railway.line.any(laid => laid.entry.tile == tile)
    :end_of_line(tile) => action == :drive and tile == target and not has_track(railway, tile)
    :ends_differ(tile) => action is :lay | :drive
      and tile == target
      and railway.loose is some(loose)
      and loose.entry.tile == tile
      and not loose.has_end_at(head(railway))
  }
}

pub spec fn is_met(condition: Condition, railway: Railway, land: Land) -> Bool {
  match condition {
    :always => true
    :when(sign) => shows(sign, railway, land)
    :unless(sign) => not shows(sign, railway, land)
  }
}

pub spec fn shows(sign: Sign, railway: Railway, land: Land) -> Bool {
  match sign {
    :straight => railway.hook is some(piece) and piece.shape.turn == 0
    :left_curve => railway.hook is some(piece) and piece.shape.turn < 0
    :right_curve => railway.hook is some(piece) and piece.shape.turn > 0
    :dead_end => railway.hook is some(piece)
      and not land.at(Laid { piece, entry: head(railway) }.exit().tile).is_firm()
    :tree_left => not allows(:swing_left, railway, land)
    :tree_right => not allows(:swing_right, railway, land)
    :rail_behind => not railway.line[..railway.engine_at].is_empty()
  }
}

spec fn head(railway: Railway) -> Joint { railway.line[railway.line.size - 1].exit() }

spec fn stands_on_head(railway: Railway) -> Bool { railway.engine_at + 1 == railway.line.size }

spec fn alongside(railway: Railway, side: Side) -> [Tile] {
  railway.line[railway.engine_at].beside(side)
}

spec fn has_tree(railway: Railway, side: Side, land: Land) -> Bool {
  alongside(railway, side).any(tile => land.at(tile) == :tree)
}

spec fn has_track(railway: Railway, tile: Tile) -> Bool {
  railway.loose?.entry.tile == tile or any laid in railway.line { laid.entry.tile == tile }
}

// All that there is to a Railway, in a form that this file can build.
spec data Layout {
  line: [Laid],
  engine_at: Int,
  loose: Laid?,
  hook: Piece?,
  deck: Piece?,
  crane: Facing,
}

spec fn layout(railway: Railway) -> Layout {
  Railway { line, engine_at, loose, hook, deck, crane } = railway
  Layout { line, engine_at, loose, hook, deck, crane }
}

// The action has made its own change, and no other.
pub spec fn leads(action: Action, from: Railway, to: Railway) -> Bool {
  (was, now) = (layout(from), layout(to))
  match action {
    :lift => now == Layout {
      ..was,
      line: was.line[1..],
      engine_at: was.engine_at - 1,
      hook: was.line[0].piece,
    }
    :swing_left | :swing_right => now.crane != was.crane
      and now == Layout { ..was, crane: now.crane }
    :flip => now == Layout { ..was, hook: was.hook.map(piece => piece.flipped()) }
    :swap => now == Layout { ..was, hook: was.deck, deck: was.hook }
    :lay => now == Layout { ..was, line: now.line, loose: now.loose, hook: none }
      and to.joins_loose_if_met(from)
      and now.line[..was.line.size] == was.line
      and now.line[was.line.size].piece == was.hook
    :unlay => {
      (rest, taken) = (was.line[..was.line.size - 1], was.line[was.line.size - 1])
      if was.loose is some(loose) and loose.has_end_at(taken.entry) {
        // The two pieces were on one tile, which no sound landscape allows.
        now == Layout { ..was, line: now.line, loose: none, hook: taken.piece }
          and now.line.size == was.line.size
          and now.line[..rest.size] == rest
          and now.line[rest.size].lies_like(loose)
      } else {
        now == Layout { ..was, line: rest, hook: taken.piece }
      }
    }
    :drive => now == Layout { ..was, engine_at: was.engine_at + 1 }
  }
}

// Each straight is still a straight, and so each curve is still a curve.
pub spec fn has_same_pieces(one: Railway, other: Railway) -> Bool {
  every number in 1..=7 { has_straight(one, number) == has_straight(other, number) }
}

spec fn has_straight(railway: Railway, number: Int) -> Bool {
  straight = Piece { number, shape: :straight }
  railway.hook == straight
    or railway.deck == straight
    or railway.loose?.piece == straight
    or railway.line.count(laid => laid.piece == straight) > 0
}

// No piece lies in a pond, through a tree or a house, off the map or across another piece.
pub spec fn is_well_laid(railway: Railway, land: Land) -> Bool {
  (if railway.loose is some(loose) { land.at(loose.entry.tile).is_firm() })
    and every i, laid in railway.line {
      land.at(laid.entry.tile).is_firm()
        and railway.loose?.entry.tile != laid.entry.tile
        and every earlier in 0..i { railway.line[earlier].entry.tile != laid.entry.tile }
    }
}

// After an Unlay, a Lay is always allowed, and it leaves the railway exactly as it was.
pub proof fn a_lay_undoes_an_unlay(start: Railway, between: Railway, end: Railway, land: Land) {
  require is_well_laid(start, land)
    and allows(:unlay, start, land)
    and leads(:unlay, start, between)

  claim allows(:lay, between, land)
  claim if leads(:lay, between, end) { end == start }
}
