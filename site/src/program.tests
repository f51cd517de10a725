import ./helpers { loop_of }

test "a card that's added after a removal is edited by itself" {
  var program = Program(loop_of("Lift, Lay, Drive"))
  program.remove(program.lines[0].id)
  program.add(Card { action: :drive })
  program.set_condition(program.lines[2].id, :when(:straight))
  expect program.cards() == loop_of("Lay, Drive, Drive if straight")
  program.remove(program.lines[1].id)
  expect program.cards() == loop_of("Lay, Drive if straight")
}

test "a saved loop that's too long keeps its first 14 cards" {
  drives = List.filled(14, Card { action: :drive })
  expect Program(drives + loop_of("Lift")).cards() == drives
}
