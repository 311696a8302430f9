import ./samples { ada, ben, cora, dan, landmark, paces, small_family, someone }

test "the least safe instruction goes to the youngest who can learn it" {
  var valley = Valley { seed: 0, family: small_family() }
  for source in [0, 1, 2, 4] { valley.family.hand_on(source, ben, :memory) }
  expect advise(valley)
    == Advice { choice: :learn(3, cora), text: "Have Cora learn the Dial from Ada" }
}

test "a carrier who lives alone is sent an apprentice, or else moves in with a child" {
  var valley = Valley { seed: 0, family: small_family() }
  valley.family.grow_older(5)
  valley.family.move(ada, :forge)
  expect advise(valley)?.choice == :apprentice(cora, :forge)
  valley.family.train(cora, :farmer)
  expect advise(valley)?.choice == :move_in(ada, :farm)
}

test "the advice to move names everyone who would go" {
  var valley = Valley { seed: 0, family: small_family() }
  valley.family.grow_older(5)
  valley.family.move(ada, :forge)
  valley.family.train(cora, :farmer)
  expect advise(valley)?.text == "Move Ada to the Farm, to be near Cora"
  for name in ["Eve", "Fay"] { valley.family.welcome(someone(name, 1763, :forge)) }
  expect advise(valley)?.text == "Move Ada, Eve and Fay to the Farm, to be near Cora"
}

test "with nothing left to tell, it's a wedding or nothing" {
  var valley = Valley { seed: 0, family: small_family() }
  valley.family.bury(ada)
  expect advise(valley)?.choice == :marry(dan, :inn)
  valley.family.grow_older(35)
  expect advise(valley) is none
}

// Ada has died, and her brass of the Landmark (5) and the Paces (6) hang in the empty Mill. Ben has
// the Stone, which he could tell to Cora.
fn stranded_brass() -> Valley {
  var family = small_family()
  family.move(ada, :mill)
  for source in [landmark, paces] { family.hand_on(source, ada, :brass) }
  family.move(ada, :farm)
  family.hand_on(2, ben, :memory)
  family.bury(ada)
  Valley { seed: 0, family }
}

test "the only right words are fetched from an empty house or from pawn, before anything else" {
  var valley = stranded_brass()
  expect advise(valley) == Advice {
    choice: :carry([5, 6], :farm),
    text: "Carry Ada’s brass of the Landmark and Ada’s brass of the Paces from the empty Mill to the Farm",
  }

  valley.family.take_to(5, :pawnshop)
  valley.family.move(cora, :inn)
  expect advise(valley)
    == Advice { choice: :redeem(5, :inn), text: "Redeem Ada’s brass of the Landmark to the Inn" }
}

test "they're fetched one at a time if need be, and not at all if no house can take them" {
  var valley = stranded_brass()
  valley.family.move(dan, none)
  for _ in 0..2 { valley.family.hand_on(7, ben, :sampler) }
  expect advise(valley)?.choice == :carry([5], :farm)
  valley.family.hand_on(7, ben, :brass)
  expect advise(valley)?.choice == :apprentice(cora, :mill)
}

test "nothing is fetched while the right words are anywhere else, but wrong ones don't count" {
  var valley = stranded_brass()
  valley.family.lose(6, :given_away)
  valley.family.move(dan, :mill)
  expect advise(valley)?.choice is not some(:carry(_, _))
  is_misheard = each(true, false)
  valley.family.hand_on(5, dan, :memory, is_misheard: is_misheard)
  valley.family.move(dan, each(some(House.inn), none))
  expect (advise(valley)?.choice == :carry([5], :farm)) == is_misheard
}
