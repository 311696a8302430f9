import ./lookups { knowledge, known_by }
import ./samples { ada, ben, cora, dan, landmark, paces, small_family }

test "only the founder knows the instructions at first" {
  family = small_family()
  expect family.people.map(person => known_by(family, person.id).size) == [5, 0, 0, 0]
}

test "a teller reaches their own household and no other" {
  var family = small_family()
  expect family.hand_on(paces, cora, :memory)
  expect not family.hand_on(paces, dan, :memory)
  family.move(dan, :farm)
  expect family.hand_on(paces, dan, :memory)
}

test "the dead tell nothing, and learn nothing" {
  var family = small_family()
  family.bury(ben)
  expect not family.hand_on(paces, ben, :memory)
  family.bury(ada)
  expect not family.hand_on(paces, cora, :memory)
}

test "two people who have left the valley don't share a household" {
  var family = small_family()
  family.move(ada, none)
  family.move(ben, none)
  expect not family.hand_on(paces, ben, :memory)
}

test "a keepsake outlives its maker, and teaches in its own house until it's lost" {
  var family = small_family()
  family.hand_on(paces, ada, :sampler)
  sampler = family.links.size - 1
  family.move(ada, :inn)
  expect not family.hand_on(sampler, dan, :memory)
  family.bury(ada)
  expect family.hand_on(sampler, cora, :memory)
  family.lose(sampler, :burned)
  expect not family.hand_on(sampler, ben, :memory)
}

test "wrong words are passed on as they are, until someone is told the right ones" {
  var family = small_family()
  family.hand_on(landmark, ben, :song, is_misheard: true)
  family.hand_on(5, cora, :memory)
  expect knowledge(family, cora, :landmark)?.wording == :slipped
  family.hand_on(landmark, cora, :memory)
  expect known_by(family, cora).map(link => link.wording) == [:original]
}
