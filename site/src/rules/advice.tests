import ./samples { ada, ben, cora, dan, small_family }

test "the least safe instruction goes to the youngest who can learn it" {
  var valley = Valley { seed: 0, family: small_family() }
  for source in [0, 1, 2, 4] { valley.family.hand_on(source, ben, :memory) }
  expect advise(valley)
    == Advice { choice: :learn(3, cora), text: "Have Cora learn the Dial from Ada" }
}

test "a carrier who lives alone is sent an apprentice, or else moves in with a child" {
  var valley = Valley { seed: 0, family: small_family() }
  valley.family.grow_older(5)
  valley.family.move(ada, :forge)
  expect advise(valley)?.choice == :apprentice(cora, :forge)
  valley.family.train(cora, :farmer)
  expect advise(valley)?.choice == :move_in(ada, :farm)
}

test "with nothing left to tell, it's a wedding or nothing" {
  var valley = Valley { seed: 0, family: small_family() }
  valley.family.bury(ada)
  expect advise(valley)?.choice == :marry(dan, :inn)
  valley.family.grow_older(35)
  expect advise(valley) is none
}
