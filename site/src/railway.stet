// The engine, its crane and its seven pieces of track. No other file can change a Railway, so the
// claims on the type hold wherever one is drawn.
import ./grid { Tile }
import ./land { Ground, Land }
import ./track { Joint, Laid, Piece, Shape, Side }

pub const piece_count = 7

pub type Facing = behind | ahead

// Why the engine or its crane can't do what it was told.
pub type Snag =
  | hook_full
  | hook_empty
  | nothing_to_swap
  | facing_ahead
  | facing_behind
  | facing_behind_to_unlay
  | under_wheels
  | head_under_wheels
  | tree_in_the_way(Tile)
  | bad_ground(Ground, Tile)
  | track_in_the_way(Tile)
  | end_of_line(Tile)
  | ends_differ(Tile)

// Six pieces always start in the line. This says where the other one starts. A railway gives a
// loose piece's position as a Joint, which may be anywhere, and a design as a Placing on the map.
pub type Seventh<Position> = in_line | aboard | loose(Position)

pub type Railway {
  // The joined track, from its rear to its head.
  pub readonly line: List<Laid>,
  // The position in the line of the piece under the wheels.
  pub readonly engine_at: Int,
  // A piece that lies by itself until the line meets one of its ends.
  pub readonly loose: Laid? = none,
  pub readonly hook: Piece? = none,
  pub readonly deck: Piece? = none,
  pub readonly crane: Facing = :behind,
}
  // There are exactly seven pieces, and each of them is in exactly one place.
  claim @line.size + tally(@loose is not none) + tally(@hook is not none) + tally(@deck is not none)
    == 7
  claim every number in 1..=7 {
    @line.count(laid => laid.piece.number == number)
        + tally(@loose?.piece.number == number)
        + tally(@hook?.number == number)
        + tally(@deck?.number == number)
      == 1
  }
  // There's always a piece under the wheels.
  claim 0 <= @engine_at < @line.size
  // The line has no gap and no kink.
  claim every i in 1..@line.size { @line[i].entry == @line[i - 1].exit() }
  // A piece whose end matches the head of the line is never left loose.
  claim if @loose is some(loose) { not loose.has_end_at(@line[@line.size - 1].exit()) }

spec fn tally(is_there: Bool) -> Int {
  if is_there { 1 } else { 0 }
}

// The pieces are numbered from the rear.
pub fn Railway.new(
  rear: Joint,
  shapes: [Shape],
  engine_at: Int,
  seventh: Seventh<Joint> = :in_line,
) -> Railway {
  require shapes.size == piece_count and 0 <= engine_at < piece_count - 1

  last = Piece { number: piece_count, shape: shapes[piece_count - 1] }
  var line = joined(rear, if seventh == :in_line { shapes } else { shapes[..piece_count - 1] })
  match seventh {
    :in_line => Railway { line, engine_at }
    :aboard => Railway { line, engine_at, deck: last }
    :loose(entry) => {
      var loose = some(Laid { piece: last, entry })
      join_loose(edit line, edit loose)
      Railway { line, engine_at, loose }
    }
  }
}

fn joined(rear: Joint, shapes: [Shape]) -> List<Laid> {
  var line = List<Laid>()
  for i, shape in shapes {
    entry = if i == 0 { rear } else { line[i - 1].exit() }
    line.push(Laid { piece: Piece { number: i + 1, shape }, entry })
  }

  line
}

pub fn Railway.under_wheels(self) -> Laid { @line[@engine_at] }

pub fn Railway.on_ground(self) -> List<Laid> {
  if @loose is some(loose) { @line + [loose] } else { @line }
}

// Where the next piece will be laid.
pub fn Railway.railhead(self) -> Joint { @line[@line.size - 1].exit() }

// The piece on the hook, as it would lie if it were laid now.
pub fn Railway.next_laid(self) -> Laid? { Laid { piece: try @hook, entry: @railhead() } }

pub fn Railway.tree_beside(self, side: Side, land: Land) -> Tile? {
  claim if result is some(tile) {
    land.at(tile) == :tree and @under_wheels().beside(side).has(tile)
  }

  @under_wheels().beside(side).first_where(tile => land.at(tile) == :tree)
}

fn Railway.has_track_on(self, tile: Tile) -> Bool {
  @line.any(laid => laid.tile() == tile) or @loose?.entry.tile == tile
}

// Takes up the rearmost piece.
pub fn Railway.lift(edit self) {
  claim @under_wheels() == old @under_wheels()
  claim succeeds == old (@hook is none and @crane == :behind and @engine_at > 0)
  claim if succeeds { @hook == old @line[0].piece and @line == old @line[1..] }
  claim identical(self, Railway { ..old self, line: @line, engine_at: @engine_at, hook: @hook })
  claim if fails { identical(self, old self) }

  if @hook is not none { fail Snag.hook_full }
  if @crane == :ahead { fail Snag.facing_ahead }
  if @engine_at == 0 { fail Snag.under_wheels }
  @hook = @line.remove(0).piece
  @engine_at -= 1
}

// Swings the crane to the engine's other end, over one of its sides.
pub fn Railway.swing(edit self, side: Side, land: Land) {
  claim fails == (old @under_wheels()).beside(side).any(tile => land.at(tile) == :tree)
  claim identical(self, Railway { ..old self, crane: @crane })
  claim succeeds == (@crane != old @crane)

  if @tree_beside(side, land) is some(tree) { fail Snag.tree_in_the_way(tree) }
  @crane = if @crane == :behind { :ahead } else { :behind }
}

pub fn Railway.flip(edit self) {
  claim fails == (old @hook is none)
  claim identical(self, Railway { ..old self, hook: (old @hook).map(piece => piece.flipped()) })

  piece = @hook else fail Snag.hook_empty
  @hook = piece.flipped()
}

// Trades what's on the hook for what's on the deck. Either may be empty.
pub fn Railway.swap(edit self) {
  claim fails == old (@hook is none and @deck is none)
  claim identical(self, Railway { ..old self, hook: old @deck, deck: old @hook })

  if @hook is none and @deck is none { fail Snag.nothing_to_swap }
  (@hook, @deck) = (@deck, @hook)
}

// Sets the piece on the hook down at the railhead.
pub fn Railway.lay(edit self, land: Land) {
  spec target = old @railhead().tile
  claim @under_wheels() == old @under_wheels()
  claim succeeds
    == old (@hook is not none
      and @crane == :ahead
      and land.at(target).is_firm()
      and not @has_track_on(target))
  claim if succeeds {
    @hook is none and @line.get(old @line.size) == old @next_laid()
  }

  claim @line[..old @line.size] == old @line
  claim if succeeds { @joins_loose_if_met(old self) }
  claim identical(self, Railway { ..old self, line: @line, loose: @loose, hook: @hook })

  // No piece is ever buried under another.
  claim if succeeds {
    every other in old @line { other.entry.tile != target }
  }

  claim if succeeds { (old @loose)?.entry.tile != target }
  claim if fails { identical(self, old self) }

  laid = @next_laid() else fail Snag.hook_empty
  if @crane == :behind { fail Snag.facing_behind }
  ground = land.at(laid.tile())
  if not ground.bears_track { fail Snag.bad_ground(ground, laid.tile()) }
  if @has_track_on(laid.tile()) { fail @snag_at_railhead() }
  @line.push(laid)
  @hook = none
  join_loose(edit @line, edit @loose)
}

// Once a piece is laid, the line takes in the loose piece exactly if it leads to one of its ends.
// Either way, that piece's rails stay where they were.
pub spec fn Railway.joins_loose_if_met(self, before: Railway) -> Bool {
  laid_at = before.line.size
  laid = @line.get(laid_at) else return false
  if before.loose is some(loose) and loose.has_end_at(laid.exit()) {
    @loose is none and @line.size == laid_at + 2 and @line[laid_at + 1].lies_like(loose)
  } else {
    @loose == before.loose and @line.size == laid_at + 1
  }
}

// Takes back the piece at the head of the line.
pub fn Railway.unlay(edit self) {
  claim @under_wheels() == old @under_wheels()
  claim succeeds == old (@hook is none and @crane == :ahead and @engine_at < @line.size - 1)
  claim if succeeds { @hook == old @line[@line.size - 1].piece }
  claim identical(self, Railway { ..old self, line: @line, loose: @loose, hook: @hook })
  claim if fails { identical(self, old self) }

  if @hook is not none { fail Snag.hook_full }
  if @crane == :behind { fail Snag.facing_behind_to_unlay }
  if @engine_at == @line.size - 1 { fail Snag.head_under_wheels }
  @hook = @line.remove(@line.size - 1).piece

  // The new head can meet a loose piece only if it shared this one's tile, on an unsound landscape.
  join_loose(edit @line, edit @loose)
}

// The loose piece becomes part of the line when either of its ends matches the railhead.
fn join_loose(edit line: List<Laid>, edit loose: Laid?) {
  laid = loose else return
  railhead = line[line.size - 1].exit()
  met = if laid.entry == railhead { laid } else { laid.reversed() }
  if met.entry == railhead {
    line.push(met)
    loose = none
  }
}

fn Railway.snag_at_railhead(self) -> Snag {
  tile = @railhead().tile
  if @loose?.entry.tile == tile { return :ends_differ(tile) }
  if @has_track_on(tile) { :track_in_the_way(tile) } else { :end_of_line(tile) }
}

// Moves the engine forward by one piece.
pub fn Railway.drive(edit self) {
  spec leaving = (old @under_wheels()).exit()
  claim if succeeds {
    @under_wheels().entry.tile == leaving.tile and @under_wheels().entry.heading == leaving.heading
  }

  claim succeeds == old (@engine_at < @line.size - 1)
  claim identical(self, Railway { ..old self, engine_at: old @engine_at + tally(succeeds) })

  if @engine_at == @line.size - 1 { fail @snag_at_railhead() }
  @engine_at += 1
}
