import ./samples { ada, ben, cora, dan, landmark, paces, small_family, someone }

test "a fireside talk teaches one instruction to one listener" {
  var family = small_family()
  carry_out(edit family, 0, :learn(paces, cora))
  expect family.links[5..].map(link => (link.person, link.instruction)) == [(cora, :paces)]
  expect refusal(family, :learn(paces, cora)) == :knows_it
  expect refusal(family, :learn(paces, ada)) == :knows_it
  expect refusal(family, :learn(paces, dan)) == :apart
}

test "a child can listen at five, and tell at ten" {
  var family = small_family()
  (four, five) =
    (family.welcome(someone("Eve", 1756, :farm)), family.welcome(someone("Fay", 1755, :farm)))
  expect refusal(family, :learn(paces, four)) == :too_young
  carry_out(edit family, 0, :learn(paces, five))
  family.grow_older(4)
  expect refusal(family, :learn(5, ben)) == :too_young
  family.grow_older(1)
  expect refusal(family, :learn(5, ben)) is none
}

test "an apprentice carries an instruction to another house, and has a craft once grown" {
  var family = small_family()
  carry_out(edit family, 0, :learn(paces, cora))
  carry_out(edit family, 0, :apprentice(cora, :inn))
  carry_out(edit family, 0, :learn(5, dan))
  expect refusal(family, :apprentice(cora, :forge)) == :has_trade
  expect refusal(family, :apprentice(ben, :forge)) == :too_old
  expect refusal(family, :make(5)) == :too_young
  family.grow_older(10)
  carry_out(edit family, 0, :make(5))
  expect knowledge(family, cora, :paces)?.form == :song
  expect refusal(family, :make(7)) == :made_already
}

test "a shelf holds three different keepsakes" {
  var family = small_family()
  expect refusal(family, :make(landmark)) == :no_craft
  family.train(ada, :smith)
  for source in 0..3 { carry_out(edit family, 0, :make(source)) }
  expect keepsakes(family, :farm).map(it => it.form) == [:brass, :brass, :brass]
  expect refusal(family, :make(landmark)) == :made_already
  expect refusal(family, :make(3)) == :shelf_full
}

test "a couple lives in the suitor's house, if it has beds for them" {
  var family = small_family()
  for name in ["Eve", "Fay"] { family.welcome(someone(name, 1755, :farm)) }
  expect refusal(family, :marry(dan, :farm)) == :no_bed
  expect refusal(family, :marry(ben, :farm)) is none
  expect refusal(family, :marry(cora, :mill)) == :too_young
  carry_out(edit family, 0, :marry(ben, :mill))
  expect household(family, :mill).map(it => (it.id, it.spouse)) == [(ben, some(6)), (6, some(ben))]
  expect refusal(family, :marry(ben, :inn)) == :married
}

test "an elder moves in with kin, and brings a living spouse" {
  var family = small_family()
  carry_out(edit family, 0, :marry(ben, :farm))
  expect refusal(family, :move_in(ben, :inn)) == :too_young
  family.grow_older(21)
  expect refusal(family, :move_in(ada, :farm)) == :at_home
  carry_out(edit family, 0, :move_in(ben, :inn))
  expect household(family, :inn).map(it => it.id) == [ben, dan, 4]
  family.bury(4)
  carry_out(edit family, 0, :move_in(ben, :mill))
  expect household(family, :mill).map(it => it.id) == [ben]
}

test "either parent brings just the couple's young children, even if the other has died" {
  var family = small_family()
  carry_out(edit family, 0, :marry(ben, :mill))
  (picked, other) = each((ben, 4), (4, ben))
  family.grow_older(30)
  for (name, age, house) in [
    ("Eve", 17, House.mill),
    ("Fay", 18, House.mill),
    ("Gus", 9, House.inn),
  ] {
    family.welcome(Person { ..someone(name, 1790 - age, house), parent: ben })
  }

  family.welcome(Person { ..someone("Niece", 1785, :mill), parent: dan })
  family.welcome(Person { ..someone("Apprentice", 1780, :mill), parent: ben, trade: :weaver })
  is_widowed = each(false, true)
  if is_widowed { family.bury(other) }
  carry_out(edit family, 0, :move_in(picked, :forge))
  expect household(family, :forge).map(it => it.id)
    == if is_widowed { [picked, 5] } else { [ben, 4, 5] }
  expect household(family, :mill).map(it => it.name) == ["Fay", "Niece", "Apprentice"]
}

// Why someone of this age can't be apprenticed, marry, and move.
fn refusals_at(age: Int) -> List<Refusal?> {
  var family = small_family()
  eve = family.welcome(someone("Eve", 1760 - age, :farm))
  [Choice.apprentice(eve, :mill), :marry(eve, :mill), :move_in(eve, :mill)].map(
    it => refusal(family, it)
  )
}

test refusals_at {
  7  => [:too_young, :too_young, :too_young]
  8  => [none, :too_young, :too_young]
  17 => [none, :too_young, :too_young]
  18 => [:too_old, none, :too_young]
  40 => [:too_old, none, :too_young]
  41 => [:too_old, :too_old, none]
}

test "a choice that's refused changes nothing" (choices: List<Choice>) {
  var family = small_family()
  for choice in choices {
    before = copy family
    carry_out(edit family, 0, choice) catch _ { expect family == before }
  }
}
