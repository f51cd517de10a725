import ./cards { conditions }
import ./helpers { every_card, loop_of, solution }
import ./journey { max_laps, travel }
import ./level { columns, rows, stars_for }

test "every level can be crossed at par, with the cards that it offers" {
  puzzle = levels[each(0..levels.size)]
  answer = loop_of(solution(puzzle.id))
  crossing = travel(puzzle.start, answer, puzzle.land)
  expect crossing.ending == :arrived
  expect crossing.steps.all(step => step.lap * 3 < max_laps)
  expect answer.size == puzzle.par
  expect answer.all(card => puzzle.actions.has(card.action))
  expect answer.all(card => conditions(puzzle.signs).has(card.condition))
}

test "no level is crossed by the loop that it starts with" {
  puzzle = levels[each(0..levels.size)]
  expect travel(puzzle.start, puzzle.first_cards(), puzzle.land).ending != :arrived
}

test "one more card isn't enough where par says that it takes two or more" {
  for puzzle in levels.filter(it => it.par is some(par) and par > it.first_actions.size + 1) {
    for card in every_card() {
      for position in 0..=puzzle.first_actions.size {
        var tried = puzzle.first_cards()
        tried.insert(position, card)
        expect travel(puzzle.start, tried, puzzle.land).ending != :arrived
      }
    }
  }
}

test "every level has a whole map, one station and seven pieces on firm ground or aboard" {
  puzzle = levels[each(0..levels.size)]
  expect levels.count(other => other.id == puzzle.id) == 1
  expect puzzle.land.tiles.size == columns * rows
  expect puzzle.land.tiles_of(:station).size == 1
  tiles = puzzle.start.on_ground().map(laid => laid.tile())
  expect Set.of(tiles).size == if puzzle.start.deck is none { 7 } else { 6 }
  expect tiles.all(tile => puzzle.land.at(tile).bears_track)
}

test "par earns three stars, and up to two cards more earns two" {
  expect [4, 5, 6, 7, 8].map(count => stars_for(count, meadow.par)) == [3, 3, 2, 2, 1]
}

test "none of the twelve offers Unlay" {
  expect levels.all(puzzle => not puzzle.actions.has(:unlay))
}
