// Where the engine, the hook and the seven pieces are drawn, at rest or partway through a card.
import math { pi }
import ./cards { Action }
import ./journey { Journey }
import ./plane { Point, Pose, along, middle, polar }
import ./railway { Railway }
import ./track { Piece }

// At rest the boom is drawn in, so a swing sweeps over just the tiles beside the engine.
const resting_reach = 64.0
const deck_offset = -25.0
const deck_scale = 0.45

pub type Place = ground | deck | hook

pub data Sprite {
  piece: Piece,
  place: Place,
  pose: Pose,
  scale: F64 = 1.0,
  // A piece that's being turned over looks narrower, down to 0 when it's on its edge.
  breadth: F64 = 1.0,
  // This is 0 when a piece is set down, and 1 when it's hoisted.
  height: F64 = 0.0,
}

pub data Scene { engine: Pose, hook: Point, sprites: List<Sprite> }

// How the hook holds whatever is on it.
data Grip { pose: Pose, scale: F64 = 1.08, breadth: F64 = 1.0, height: F64 = 1.0 }

// The picture after some steps of a journey, and this fraction of the next one.
pub fn scene_at(journey: Journey, steps_done: Int, fraction: F64) -> Scene {
  before = journey.railway_after(steps_done)
  step = journey.steps.get(steps_done) else return at_rest(before)
  if step.is_skipped { return at_rest(before) }
  is_last = steps_done == journey.steps.size - 1
  if is_last and journey.ending is :stranded(_) { return straining(before, fraction) }
  acting(step.action, before, step.after, fraction)
}

fn at_rest(railway: Railway) -> Scene { slewed(railway, 0.0) }

// The crane strains against a card that it can't play.
fn straining(railway: Railway, time: F64) -> Scene {
  slewed(railway, 12.0 * (1.0 - time) * (6.0 * pi * time).sin())
}

// The time runs from 0, when the action starts, to 1, when it's done.
fn acting(action: Action, before: Railway, after: Railway, time: F64) -> Scene {
  // Pieces change hands halfway through, when the hook is furthest from its rest.
  railway = if time < 0.5 { before } else { after }
  effort = ease(1.0 - (2.0 * time - 1.0).abs())
  engine = if action == :drive {
    rolling(before, after, time)
  } else {
    middle(before.under_wheels())
  }

  rest = resting_grip(railway, engine, 0.0)
  over_the_left = (if before.crane == :behind { 180.0 } else { -180.0 }) * ease(time)
  grip = match action {
    :swing_left => resting_grip(before, engine, over_the_left)
    :swing_right => resting_grip(before, engine, -over_the_left)
    :lift => rest.lowered(middle(before.line[0]), 1.0, effort)
    :lay => rest.lowered(middle(after.line[before.line.size]), 1.0, effort)
    :unlay => rest.lowered(middle(before.line[before.line.size - 1]), 1.0, effort)
    :swap => rest.lowered(deck_pose(engine), deck_scale, effort)
    :flip => Grip { ..rest, breadth: 1.0 - effort }
    :drive => rest
  }

  compose(railway, engine, grip)
}

fn ease(time: F64) -> F64 { time * time * (3.0 - 2.0 * time) }

// The engine drives from the middle of one piece to the middle of the next.
fn rolling(before: Railway, after: Railway, time: F64) -> Pose {
  if time < 0.5 {
    along(before.under_wheels(), ease(time) + 0.5)
  } else {
    along(after.under_wheels(), ease(time) - 0.5)
  }
}

fn slewed(railway: Railway, degrees: F64) -> Scene {
  engine = middle(railway.under_wheels())
  compose(railway, engine, resting_grip(railway, engine, degrees))
}

// The hook swivels, so its piece keeps facing the way that the engine does.
fn resting_grip(railway: Railway, engine: Pose, slew: F64) -> Grip {
  bearing = engine.degrees + slew + (if railway.crane == :behind { 180.0 } else { 0.0 })
  Grip { pose: Pose { at: engine.at + polar(resting_reach, bearing), degrees: engine.degrees } }
}

fn Grip.lowered(self, target: Pose, scale: F64, share: F64) -> Grip {
  shortest_turn = (target.degrees - @pose.degrees + 180.0).floor_mod(360.0) - 180.0
  at = @pose.at + (target.at - @pose.at) * share
  Grip {
    pose: Pose { at, degrees: @pose.degrees + shortest_turn * share },
    scale: @scale + (scale - @scale) * share,
    height: 1.0 - share.powi(4),
  }
}

fn deck_pose(engine: Pose) -> Pose {
  Pose { at: engine.at + polar(deck_offset, engine.degrees), degrees: engine.degrees }
}

fn compose(railway: Railway, engine: Pose, grip: Grip) -> Scene {
  var sprites = railway.on_ground()
    .map(laid => Sprite { piece: laid.piece, place: :ground, pose: middle(laid) })
  if railway.deck is some(piece) {
    sprites.push(Sprite { piece, place: :deck, pose: deck_pose(engine), scale: deck_scale })
  }

  if railway.hook is some(piece) {
    Grip { pose, scale, breadth, height } = grip
    sprites.push(Sprite { piece, place: :hook, pose, scale, breadth, height })
  }

  Scene { engine, hook: grip.pose.at, sprites }
}
