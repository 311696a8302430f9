test "a decade has four choices, and a refused one isn't counted" {
  var game = Game(1)
  expect not game.play(:choose(:learn(0, 4))) and not game.play(:wait)
  expect game.play(:go_on) and not game.play(:go_on)
  expect game.play(:choose(:learn(0, 4))) and not game.play(:choose(:learn(0, 4)))
  expect game.play(:choose(:make(1))) and game.play(:choose(:apprentice(3, :forge)))
  expect game.play(:choose(:learn(1, 4))) and not game.play(:choose(:learn(2, 4)))
  expect game.play(:wait)
  expect (game.year(), game.choices_left()) == (1770, 4)
}

test "a family that's told nothing never opens the box" {
  var game = Game(each(0..10))
  while game.play(:wait) or game.play(:go_on) {}
  expect game.stage is :deserted | :finale
  expect not game.gatherings.any(gathering => gathering.opens_box())
}
