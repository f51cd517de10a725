const field = Land("""
  . . . . . . . . . .
   . . . . . . . . . .
  . . . . . . . . ~ .
   . . . T . . . . . .
  """)

const rear = Joint { tile: Tile.at(0, 2), heading: 0 }
const straights: List<Shape> = List.filled(7, Shape.straight)

fn numbers(railway: Railway) -> List<Int> { railway.line.map(laid => laid.piece.number) }

fn carry_forward(edit railway: Railway) {
  railway.lift()
  railway.swing(:left, field)
  railway.lay(field)
  railway.swing(:left, field)
}

test "the rearmost piece is carried to the railhead, but never into water" {
  var railway = Railway(rear, straights, 3)
  carry_forward(edit railway)
  expect numbers(railway) == [2, 3, 4, 5, 6, 7, 1]
  expect railway.under_wheels().tile() == Tile.at(3, 2)
  expect carry_forward(edit railway) fails Snag.bad_ground(:water, _)
  expect railway.hook?.number == 2
}

test "the crane refuses the piece under the wheels" {
  var railway = Railway(rear, straights, 1)
  carry_forward(edit railway)
  expect railway.lift() fails Snag.under_wheels
}

test "the crane lifts only behind, lays only ahead and holds one piece" {
  var railway = Railway(rear, straights, 3)
  expect railway.flip() fails Snag.hook_empty
  expect railway.swap() fails Snag.nothing_to_swap
  railway.lift()
  expect railway.lift() fails Snag.hook_full
  expect railway.lay(field) fails Snag.facing_behind
  railway.swing(:left, field)
  railway.lay(field)
  expect railway.lay(field) fails Snag.hook_empty
  expect railway.lift() fails Snag.facing_ahead
}

test "a tree blocks a swing over its own side, while the engine is beside it" {
  var railway = Railway(rear, straights, 2)
  railway.swing(:right, field)
  for _ in 0..2 {
    railway.drive()
    expect railway.swing(:right, field) fails Snag.tree_in_the_way(_)
    railway.swing(:left, field)
  }

  railway.drive()
  railway.swing(:right, field)
}

test "a swap trades the hook's piece for the deck's, and a flip mirrors it" {
  var railway = Railway(rear, straights[..6] + [Shape.left], 3, seventh: :aboard)
  railway.lift()
  railway.swap()
  railway.flip()
  expect railway.hook == Piece { number: 7, shape: :right }
  expect railway.deck == Piece { number: 1, shape: :straight }
}

test "the engine stops at the end of the line" {
  var railway = Railway(rear, straights, 5)
  railway.drive()
  expect railway.drive() fails Snag.end_of_line(_)
}

test "the engine rolls onto a loose piece only if an end matches in position and heading" {
  (row, heading) = (each(1, 2), each(0..6))
  var railway =
    Railway(rear, straights, 5, seventh: :loose(Joint { tile: Tile.at(7, row), heading }))
  carry_forward(edit railway)
  railway.drive()
  if row != 2 {
    expect railway.drive() fails Snag.end_of_line(_)
  } else if heading is 0 | 3 {
    railway.drive()
    expect railway.under_wheels().piece.number == 7 and railway.loose is none
  } else {
    expect railway.drive() fails Snag.ends_differ(_)
    expect carry_forward(edit railway) fails Snag.ends_differ(_)
  }
}

test "a loose curve that's met at its far end bends the other way, so its rails don't move" {
  // These are the same rails, from the west of their tile to its northeast, seen from either end.
  (shape, heading) = each((Shape.left, 0), (Shape.right, 2))
  seventh: Seventh<Joint> = :loose(Joint { tile: Tile.at(7, 2), heading })
  var railway = Railway(rear, straights[..6] + [shape], 5, seventh: seventh)
  carry_forward(edit railway)
  expect railway.line.last()?.piece == Piece { number: 7, shape: :left }
  expect railway.railhead() == Joint { tile: Tile.at(7, 1), heading: 5 }
}

test "a loose piece that meets the line from the start is part of it" {
  seventh: Seventh<Joint> = :loose(Joint { tile: Tile.at(6, 2), heading: each(0, 3) })
  var railway = Railway(rear, straights, 5, seventh: seventh)
  expect railway.drive() succeeds
}

test "a piece is never laid on another" {
  ring = Joint { tile: Tile.at(6, 2), heading: 0 }
  var railway = Railway(ring, List.filled(7, Shape.left), 3, seventh: :aboard)
  railway.swap()
  railway.swing(:left, field)
  expect railway.lay(field) fails Snag.track_in_the_way(_)
}

test "track goes on grass, a bridge or a station, and on nothing else" {
  (symbol, refused) = each(
    (".", none),
    ("=", none),
    ("*", none),
    ("~", some(Ground.water)),
    ("T", some(Ground.tree)),
    ("H", some(Ground.house)),
    ("", some(Ground.outside)),
  )
  strip = Land(". . . . . . {symbol}")
  var railway = Railway(Joint { tile: Tile.at(0, 0), heading: 0 }, straights, 3, seventh: :aboard)
  railway.swap()
  railway.swing(:left, strip)
  if refused is some(ground) {
    expect railway.lay(strip) fails Snag.bad_ground(ground, Tile.at(6, 0))
  } else {
    expect railway.lay(strip) succeeds
  }
}

test "the head of the line is taken back piece by piece, but never from under the wheels" {
  var railway = Railway(rear, straights, 4)
  railway.swing(:left, field)
  railway.unlay()
  railway.swap()
  railway.unlay()
  expect numbers(railway) == [1, 2, 3, 4, 5] and railway.crane == :ahead
  expect (railway.hook?.number, railway.deck?.number) == (some(6), some(7))
  railway.lay(field)
  railway.drive()
  before = copy railway
  expect railway.unlay() fails Snag.head_under_wheels
  expect railway == before
}

test "an unlay's first fault is named: the hook, then the crane, then the wheels" {
  var railway = Railway(rear, straights, 5)
  railway.drive()
  expect railway.unlay() fails Snag.facing_behind_to_unlay
  railway.lift()
  expect railway.unlay() fails Snag.hook_full
  railway.swing(:left, field)
  expect railway.unlay() fails Snag.hook_full
}

test "a loose piece that a lay has joined is the next to be taken back" {
  seventh: Seventh<Joint> = :loose(Joint { tile: Tile.at(7, 2), heading: 2 })
  var railway = Railway(rear, straights[..6] + [Shape.right], 5, seventh: seventh)
  railway.lift()
  railway.swing(:left, field)
  railway.lay(field)
  joined_up = copy railway
  railway.unlay()
  expect railway.hook == Piece { number: 7, shape: :left } and railway.loose is none
  railway.lay(field)
  expect railway == joined_up
}
