// The twelve landscapes, from the easiest to the hardest. land.stet has the key to their charts.
import ./grid { Tile }
import ./land { Land }
import ./level { Level }
import ./railway { Railway }
import ./track { Joint }

pub const levels: List<Level> = [
  meadow,
  hedgerow,
  ponds,
  spare,
  horseshoe,
  marsh,
  orchard,
  fog,
  causeway,
  trestle,
  woods,
  home,
]

const meadow = Level {
  id: "meadow",
  title: "Open Meadow",
  station_name: "Little Sleeper",
  brief: "There’s no more track than this. Finish the loop so that the crane keeps carrying "
    + "the last piece to the front, all the way to the station.",
  hint: "After laying a piece, the crane has to swing back for the next. And the engine has "
    + "to drive, or it will run out of pieces behind it.",
  par: 5,
  actions: [:lift, :swing_left, :swing_right, :lay, :drive],
  signs: [],
  first_actions: [:lift, :swing_left, :lay],
  start: Railway(
    Joint { tile: Tile.at(1, 10), heading: 0 },
    [:straight, :straight, :left, :straight, :right, :straight, :straight],
    3,
  ),
  land: Land("""
    T T . . . . . . . . . T T T . . . . . . .
     T T . . . . . . . . T T T T . . . . . . .
    . . . . . . . . . . . . T . . . . . . . .
     . T T T T . ~ ~ . . . . . . . . . . . . .
    . T T T T ~ ~ ~ ~ . . . . . . . . . * H .
     T T T T ~ ~ ~ ~ . . . . . . . . . H H . .
    . T T T . ~ ~ ~ . . . . . . . . . . . . .
     . . . . . . . . . . . . . . . . . . . . .
    . . . . . . . . . . . . ~ ~ ~ ~ ~ . . . .
     . . . . . . . . . . . ~ ~ ~ ~ ~ . . . . .
    . . . . . . . . . . . ~ ~ ~ ~ ~ . . . . .
     . . . . . . . . . . . ~ ~ ~ . . . . T T .
    . . . . . . . T T . . . . . . . . . T . .
     . . . . . . . T T . . T T . . . . . T . .
    . . . . . . . T . . . . T T . . . . . . .
    """),
}

const hedgerow = Level {
  id: "hedgerow",
  title: "The Hedgerow",
  station_name: "Hawthorn Halt",
  brief: "The engine fits under the branches, but the crane can’t swing past a tree on a "
    + "tile beside it.",
  hint: "The trees are all on the driver’s left. The crane can go round the other way, in "
    + "both directions.",
  par: 5,
  actions: [:lift, :swing_left, :swing_right, :lay, :drive],
  signs: [],
  start: Railway(
    Joint { tile: Tile.at(1, 5), heading: 0 },
    [:straight, :right, :straight, :left, :left, :right, :straight],
    3,
  ),
  land: Land("""
    . T . . . . . . . . . . . . . . . . . . .
     T . . . . . . . . . . . . . . ~ ~ . . . .
    . . . . . T . . . . . . . . ~ ~ ~ ~ ~ . .
     . . . . T . . . . . . T . . ~ ~ ~ ~ . . .
    . . . . T . . . . . . T . . . . . . . . .
     . . . . . T T T T . T . . . . . . . . . .
    . . . . . . . . . T T T T T T . . . . . .
     . . . . . . . . . . . . . . T T . . . . .
    . . . . . . . . . . . . . . . . . . * H .
     . . . . ~ ~ ~ ~ . . . . . . . . H . H . .
    T T . . ~ ~ ~ ~ ~ . . . . . . . . . . . .
     T T . . ~ ~ ~ ~ . . ~ ~ ~ ~ . . . . . . T
    T . . . . . . . . . ~ ~ ~ ~ ~ . . . . T T
     . . . . . . . . . . ~ ~ ~ ~ . . . T T . T
    . . T T . . . . . . . . . . . . . . . T .
    """),
}

const ponds = Level {
  id: "ponds",
  title: "Two Ponds",
  station_name: "Mallard Road",
  brief: "Both curves bend left, so the line will chase its own tail. A Flip turns over the "
    + "piece on the hook.",
  hint: "Flip every piece between lifting it and laying it. Each curve will then bend left "
    + "and right by turns.",
  par: 6,
  actions: [:lift, :swing_left, :swing_right, :flip, :lay, :drive],
  signs: [],
  start: Railway(
    Joint { tile: Tile.at(1, 7), heading: 1 },
    [:straight, :straight, :left, :straight, :straight, :left, :straight],
    3,
  ),
  land: Land("""
    . T . . . T . T . . . . . . . . . T . T T
     . T . . . T T . . . . . . . . . T T T T .
    . . . . . . . . . . . . . . . . . T T T T
     . . . . . . . . . . . . . . ~ . . T . . .
    . . . . . . . . . . . . . . ~ ~ . . . . .
     . . . . . . . . . . . . . ~ ~ ~ . . . * H
    . . . . . . . . . . ~ . . ~ ~ ~ ~ . H H .
     . . . . . . . . ~ ~ ~ . . ~ ~ ~ . . . . .
    . . . . . . . . ~ ~ ~ ~ . . ~ ~ . . . T T
     . . . . . . . . ~ ~ ~ . . . . . . . T . T
    . . . . . . . . . ~ ~ ~ . . . . . . . . T
     . . . . . . . . ~ ~ ~ . . . . . . . . T T
    . T . . . . . . . . . . T . . . . . . T T
     T . . . . . T . . . T T T . . . . T . . .
    T T T . . T T . . . . T T . . . . T T . .
    """),
}

const spare = Level {
  id: "spare",
  title: "The Spare",
  station_name: "Fishplate",
  sign_side: :below,
  brief: "The seventh piece is riding aboard. A Swap trades it for whatever is on the hook.",
  hint: "Swap after every lift, and each piece waits one turn aboard before it’s laid.",
  par: 6,
  signs: [],
  start: Railway(
    Joint { tile: Tile.at(1, 2), heading: 0 },
    [:straight, :straight, :right, :straight, :straight, :straight, :left],
    3,
    seventh: :aboard,
  ),
  land: Land("""
    . . . . . . . . . . T T T . T T T T . . .
     . . . . . . . . . . T . . . . . T T . . .
    . . . . . . . . . . . . . . . T T T . . .
     . . . . . . ~ ~ ~ . . . . . . . . . . . .
    T T . . . . ~ ~ ~ ~ . . . . . . . T T . .
     T T . . . . ~ ~ ~ . . . . . . . T T T . .
    . T T . . . . . . . . . . ~ ~ ~ . . . . .
     T . . . . ~ ~ . . . . ~ ~ ~ ~ ~ . . . . .
    T . . . ~ ~ ~ ~ ~ . . ~ ~ ~ ~ ~ . . . . .
     . . . . ~ ~ ~ ~ . . ~ ~ ~ ~ . . . . . . .
    . . . . . ~ ~ ~ . . . . . . . . . . . . T
     T . . . . . . . . . . . . . . . . . T T T
    . . . . . . . T . . . . . H * H H . . . .
     T . . . . T T T . . . . . . . . . . T T T
    . . . . . . T T T . . . . . . . . . . . .
    """),
}

const horseshoe = Level {
  id: "horseshoe",
  title: "Horseshoe Lake",
  station_name: "Farrier’s End",
  sign_side: :below,
  brief: "One curve has to take you right round the lake. A card can now have a condition: "
    + "change its “always”.",
  hint: "The curve has to be flipped once, and then left alone. Flip it only while it bends "
    + "the wrong way.",
  par: 6,
  signs: [:straight, :left_curve, :right_curve],
  start: Railway(
    Joint { tile: Tile.at(3, 10), heading: 0 },
    [:straight, :left, :straight, :straight, :straight, :straight, :straight],
    3,
  ),
  land: Land("""
    T T T . . . . T . . . . . . . . . . . T .
     T T . T T T . T . . . . . . . . . T T . .
    T T . T . T T . . . . . . . . . . . . T T
     . . . . . . . . . . . . . . . . . . . T T
    . . . . . . . . . . . . . . . . . . T . T
     T . . . . . . . . ~ ~ ~ ~ ~ . . . . T T T
    T T . . . . . . ~ ~ ~ ~ ~ ~ ~ ~ . . . . T
     T . . . . . . . ~ ~ ~ ~ ~ ~ ~ . . . . . .
    . . . . . . . . ~ ~ ~ ~ ~ ~ ~ ~ . . . . .
     . . . . . . . . ~ ~ ~ ~ ~ ~ ~ . . . . . .
    . . . . . . . . ~ ~ ~ ~ ~ ~ . . . . . . .
     . . . . . . . ~ ~ ~ ~ ~ ~ . . . . . . . .
    . T T . . . . . . ~ ~ ~ . . . . H * H H .
     T . T T . . . . . . . . . . . . . . . . .
    T T . . . . . . . . . . . . . . . . . . .
    """),
}

const marsh = Level {
  id: "marsh",
  title: "Reed Marsh",
  station_name: "Bittern Bank",
  brief: "There’s water at every turn, so let the crew look ahead. A “dead end” is a piece "
    + "that would point where no track can go.",
  hint: "Lay each piece as it comes, and flip it only if it would lead to a dead end.",
  par: 6,
  signs: [:straight, :left_curve, :right_curve, :dead_end],
  start: Railway(
    Joint { tile: Tile.at(1, 4), heading: 1 },
    [:straight, :right, :straight, :left, :left, :left, :right],
    3,
  ),
  land: Land("""
    . . . . . . . . . . . . . . . . . . . . T
     . . . . . . . . . . . ~ ~ . . . . . . . .
    . . . . . . ~ ~ . . ~ ~ ~ ~ . ~ ~ ~ . . .
     . . . . ~ ~ ~ . . ~ ~ ~ ~ . . ~ ~ ~ . . T
    . . . . ~ ~ ~ . . . ~ ~ ~ . . ~ ~ ~ . . .
     . . . ~ ~ . . . . . ~ ~ . . ~ ~ . . * . .
    . . . . . . . . . . . . . . . . . . H H .
     . . . . . . . . . . . . . . . . . . H . .
    . . . . . . . . ~ ~ ~ ~ . . . . . . ~ . .
     . . . . . . . ~ ~ ~ ~ ~ . . . . . ~ ~ . .
    . . . . . . . ~ ~ ~ ~ . . . . . . . ~ ~ .
     T . . . . . . . . . . . . ~ . . . . . . .
    . . . . T . . . . . . . ~ ~ ~ . . . . . .
     T . T . T . . . T T . ~ ~ ~ . . . T . . .
    . . . T T . . . T T . . ~ ~ ~ . T . T . .
    """),
}

const orchard = Level {
  id: "orchard",
  title: "The Orchard",
  station_name: "Pippin Cross",
  brief: "The trees crowd in on one side, and then on the other. The crew can now look out "
    + "for them.",
  hint: "Replace each swing with a pair of them: one for when there’s a tree on the left, "
    + "and one for when there isn’t.",
  par: 7,
  start: Railway(
    Joint { tile: Tile.at(1, 6), heading: 0 },
    [:straight, :left, :right, :right, :straight, :left, :straight],
    4,
  ),
  land: Land("""
    . . . . . . . . . . . . . . . . . . . . .
     . . . . . . . . . . . . . . . . . ~ . . .
    . . . . T . T . T . T . T . . . ~ ~ ~ ~ .
     . . . . . . . . . . . . . . . ~ ~ ~ ~ ~ .
    . . . . . . T . T . T . T . T . . ~ ~ . .
     . . . . . . . . . . . . . . . . . . . . .
    . . . . . . T T . . . . . . T . . . . . .
     . . . . . . . . . . . . . . . T . . . . .
    . . . . . . . . . T . . . . . . . . H * H
     . . . . . . . T . . T T . . . . . . . . .
    . . . . . . . . . . . . . . . . . . . H .
     . ~ ~ ~ ~ . . . T . T . T . T . . . . . .
    . ~ ~ ~ ~ ~ . . . . . . . . . . . . . . .
     . ~ ~ ~ ~ . . . T . T . T . T . . . . . .
    . . . . . . . . . . . . . . . . . . . . .
    """),
}

const fog = Level {
  id: "fog",
  title: "Sea Fog",
  station_name: "Foghorn Quay",
  brief: "Nobody can see a thing, so no card can have a condition. But a loop may carry more "
    + "than one piece in a lap.",
  hint: "Carry two pieces in each lap, and flip only the second.",
  par: 11,
  signs: [],
  is_foggy: true,
  start: Railway(
    Joint { tile: Tile.at(1, 5), heading: 0 },
    [:straight, :left, :straight, :right, :straight, :right, :straight],
    3,
  ),
  land: Land("""
    . . . T . . . . . . . . . . . . . . . . .
     . . T T T T . . . . . . . ~ . . . . . . .
    . . T . . . . . . . . . ~ ~ ~ ~ . . . . .
     . . . . . . . . . . . ~ ~ ~ ~ ~ . H * H .
    . . . . . . . . . . ~ . . . . . . . . H .
     . . . . . . . . ~ ~ ~ ~ . . . . . . . . .
    . . . . . . . . . ~ ~ ~ . . . . . . . . .
     . . . ~ . . . . ~ ~ ~ ~ . . . ~ ~ ~ . . .
    . . ~ ~ ~ ~ . . . ~ ~ ~ . . . ~ ~ ~ ~ . .
     . ~ ~ ~ ~ ~ . . . . . . . . . ~ ~ ~ ~ . .
    . . ~ ~ ~ ~ . . . . . . . . . ~ ~ ~ ~ . .
     . . T ~ . . . . . . . . . . . . . . . . .
    . . T . . . . ~ ~ ~ . . . . . . . . . . .
     . . T T . . ~ ~ ~ ~ . . . . . . . . . . .
    . T . T T . . . . . . . . . . . T T T . .
    """),
}

const causeway = Level {
  id: "causeway",
  title: "The Causeway",
  station_name: "Holy Island",
  brief: "The way over the water is dead straight, and one of your pieces isn’t.",
  hint: "Put the curve aboard when it comes up, and leave it there. That empties the hook, "
    + "so lift again unless it holds a straight.",
  par: 7,
  start: Railway(
    Joint { tile: Tile.at(1, 11), heading: 5 },
    [:straight, :straight, :straight, :straight, :right, :straight, :straight],
    3,
  ),
  land: Land("""
    . . . . . . . . ~ ~ ~ ~ ~ ~ ~ ~ . . . . .
     . . . . . . . ~ ~ ~ ~ ~ ~ ~ ~ ~ . . . T T
    . . . . . . . . ~ ~ ~ ~ ~ ~ ~ ~ . . . T T
     . . T . T . . ~ ~ ~ ~ ~ ~ ~ ~ ~ . . . T T
    . . T T . . . . ~ ~ ~ ~ ~ ~ ~ ~ . . . . .
     T . . T . . . ~ ~ ~ ~ ~ ~ ~ ~ ~ . . . . .
    T T T . . . ~ ~ ~ ~ ~ ~ ~ ~ ~ ~ ~ . . . .
     . T . . . . . . . . . . . . . . . . . * H
    T T . . . . ~ ~ ~ ~ ~ ~ ~ ~ ~ ~ ~ . . H H
     . T . . . . . ~ ~ ~ ~ ~ ~ ~ ~ . . . . . .
    . . . . . . . ~ ~ ~ ~ ~ ~ ~ ~ ~ . . . . .
     . . . . . . ~ ~ ~ ~ ~ ~ ~ ~ ~ ~ . . T . .
    . . . . . . . ~ ~ ~ ~ ~ ~ ~ ~ ~ . T T T T
     . . . . . . . ~ ~ ~ ~ ~ ~ ~ ~ . . . . . .
    . . . . . . . . ~ ~ ~ ~ ~ ~ ~ . . T T T T
    """),
}

const trestle = Level {
  id: "trestle",
  title: "The Trestle",
  station_name: "Overwater",
  brief: "The seventh piece is already lying on the bridge. The line has to meet its end in "
    + "just the right place and direction.",
  hint: "Flip every piece, and then flip it back if that would lead to a dead end.",
  par: 7,
  start: Railway(
    Joint { tile: Tile.at(1, 10), heading: 0 },
    [:left, :straight, :right, :left, :left, :right, :straight],
    3,
    seventh: :loose(Joint { tile: Tile.at(13, 8), heading: 0 }),
  ),
  land: Land("""
    . T . . . T T . . . T T T ~ ~ . . . . . .
     T T . . . . T . . T T T . ~ ~ . . . . . .
    T . . . . . . . . T T T . ~ ~ . . . . . .
     . . . . . . . . . . . . ~ ~ . . . . . . .
    . . . . . . . . . . . . ~ ~ . . . . . . .
     . . . . . . . . ~ . . . ~ ~ . . . . * H H
    . . . . . . . . ~ ~ . . ~ ~ . . . . H ~ ~
     . . . . . . . . ~ . . . ~ ~ . . . ~ ~ ~ .
    . . . . . . . . . . . . . = . . . ~ ~ ~ .
     . . . . ~ ~ . . . . . . ~ ~ . . . ~ . . .
    . . . . ~ ~ ~ . . . . . ~ ~ . . . . . . .
     . . . . ~ ~ . . . . . . ~ ~ . . . . . . T
    . . . . . . . T T . . ~ ~ ~ ~ . . . . T T
     . T T . . . . T T . ~ ~ ~ ~ ~ . . . . . .
    . T T . . . . T T . . ~ ~ ~ ~ . . . . . T
    """),
}

const woods = Level {
  id: "woods",
  title: "Twin Woods",
  station_name: "Charcoal Burn",
  brief: "In the woods the crane can’t swing at all. The track has to be laid through before "
    + "the engine goes in.",
  hint: "Hang back: in the open, drive only when there’s no rail behind. Beside a tree, "
    + "keep driving. Each wood takes three more drives.",
  par: 8,
  start: Railway(
    Joint { tile: Tile.at(1, 9), heading: 0 },
    [:straight, :straight, :left, :right, :straight, :straight, :straight],
    3,
  ),
  land: Land("""
    . . . . . T T . . . . . T T T . . . . . .
     . . . . T T T . . . . T T T . . . . . . .
    . . . . . T T T . . . . T T T . . . . . .
     ~ ~ ~ . T T T . . . . T T T . . . . . . .
    ~ ~ ~ ~ . T T T . ~ ~ . T T . . . . . . .
     ~ ~ ~ . . T T . ~ ~ . . T T . . . . . . .
    . . . . . T T . . . . . T T . . . . . * H
     . . . . . T T . . . . . . . . . . . H H .
    . . . . . . . . . . . . T T . . . . . . .
     . . . . . T T . . . . . T T . . . . . . .
    . . . . . T T . . . . . T T T . . ~ ~ ~ .
     . . . . . T T . . . . T T T . . ~ ~ ~ ~ .
    . . . . . T T T . . . . T T T . . ~ ~ ~ .
     . . . . . T T T . . . T T T . . . . . . .
    . . . . . T T . T . . . T T . T . . . . .
    """),
}

const home = Level {
  id: "home",
  title: "The Long Way Home",
  station_name: "Journey’s End",
  sign_side: :below,
  brief: "Ponds, trees and a piece aboard. This one takes nearly everything that you’ve "
    + "learned.",
  hint: "At a dead end, try a flip. If it’s still a dead end, try the piece aboard. Swing "
    + "as you did in the orchard.",
  par: 9,
  start: Railway(
    Joint { tile: Tile.at(1, 7), heading: 5 },
    [:left, :straight, :right, :straight, :right, :straight, :right],
    3,
    seventh: :aboard,
  ),
  land: Land("""
    . . . . . T T T . T . T T . T T . . . . .
     . . . . . . . . . T T T . T T . . . ~ . .
    . . . . . . ~ . . . . . T T T . . ~ ~ ~ .
     . . . . . ~ ~ . ~ . . . . T . . ~ ~ ~ . .
    . . . . T ~ ~ . ~ ~ . . T . . . ~ ~ ~ ~ .
     . . . . T ~ . ~ ~ ~ . . . . . . ~ ~ . . .
    . . . . . ~ . . ~ ~ ~ T T . . . . . . . .
     . . . . . . . . . . . . . . . . . . . . .
    . . . . ~ ~ . . T . T . T . . . . H * H H
     T T . . ~ ~ . . T . . . T T . . . . . . .
    T T . . ~ ~ . . T T . T . T T . . . . . .
     T T . . ~ ~ . . . . . . . . . . . . . . .
    . . . . . ~ . . . . . . . . . . . ~ ~ . .
     . . . . . . . T T T . . . . . . ~ ~ ~ . .
    . . . . . . . . T T . . . . . . . ~ ~ . .
    """),
}
