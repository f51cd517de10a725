import ./atlas { levels }
import ./helpers { head_mending_loop, loop_of, solution, with_bent_head }
import ./journey { travel }

fn landmarks(scene: Scene) -> List<Point> {
  pieces = scene.sprites.sorted_by(sprite => sprite.piece.number).map(sprite => sprite.pose.at)
  pieces + [scene.engine.at, scene.hook]
}

fn look_alike(one: Scene, other: Scene) -> Bool {
  others = landmarks(other)
  for i, point in landmarks(one) {
    if (point - others[i]).length() > 0.1 { return false }
  }

  true
}

test "all seven pieces are drawn at every moment, and nothing jumps" {
  puzzles = levels.map(it => (it, loop_of(solution(it.id))))
    + [(with_bent_head().level("mine", none), loop_of(head_mending_loop))]
  (level, cards) = puzzles[each(0..puzzles.size)]
  crossing = travel(level.start, cards, level.land)
  for i, step in crossing.steps {
    before = crossing.railway_after(i)
    scenes = [0.0, 0.49999, 0.5, 1.0].map(time => scene_at(crossing, i, time))
    for scene in scenes {
      expect scene.sprites.map(sprite => sprite.piece.number).sorted() == [1, 2, 3, 4, 5, 6, 7]
    }

    expect look_alike(at_rest(before), scenes[0])
    expect look_alike(scenes[1], scenes[2])
    expect look_alike(scenes[3], at_rest(step.after))
  }
}

test "the boom passes over the side that the card names, going either way" {
  (action, side) = each((Action.swing_left, -90.0), (Action.swing_right, 90.0))
  var railway = copy levels[0].start
  for _ in 0..2 {
    before = copy railway
    action.perform(edit railway, levels[0].land)
    scene = acting(action, before, railway, 0.5)
    abeam = scene.engine.at + polar(resting_reach, scene.engine.degrees + side)
    expect (scene.hook - abeam).length() < 0.001
  }
}

test "a refused card moves neither the engine nor the track, and the hook stays drawn in" {
  level = levels[0]
  cards = loop_of(each("Lift, Swing left, Lay, Swing left", "Lift, Lay", "Drive", "Swap"))
  failed = travel(level.start, cards, level.land)
  last = failed.steps.size - 1
  still = at_rest(failed.railway_after(last))
  for time in [0.25, 0.5, 0.75] {
    scene = scene_at(failed, last, time)
    expect scene.engine == still.engine
    expect scene.sprites.filter(it => it.place == :ground)
      == still.sprites.filter(it => it.place == :ground)
    expect ((scene.hook - scene.engine.at).length() - resting_reach).abs() < 0.001
  }
}
