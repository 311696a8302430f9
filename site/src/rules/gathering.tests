import ./samples { ada, ben, cora, dan, landmark, paces, small_family }

test "the dead, the absent and keepsakes have no voice" {
  var family = small_family()
  family.hand_on(landmark, ben, :memory)
  family.hand_on(paces, cora, :memory)
  family.hand_on(2, ada, :brass)
  family.move(ben, none)
  family.move(cora, :forge)
  family.bury(ada)

  gathering = gather(family)
  expect gathering.guests.map(guest => guest.id) == [cora, dan]
  expect gathering.verdicts.map(verdict => verdict.agreed) == [none, :original, none, none, none]
  expect gathering.stumble()?.instruction == :landmark
}

test "two wrong voices outvote the founder herself, but one doesn't" {
  var family = small_family()
  family.hand_on(landmark, ben, :song, is_misheard: true)
  expect gather(family).verdicts[0].agreed == :original
  family.hand_on(landmark, cora, :song, is_misheard: true)
  expect gather(family).verdicts[0].agreed == :slipped
}

test "a tie goes to whoever has known it longest, even if they're wrong" {
  var family = small_family()
  family.hand_on(landmark, cora, :song, is_misheard: true)
  family.hand_on(landmark, ben, :memory)
  family.bury(ada)
  expect gather(family).verdicts[0].agreed == :slipped
}

test "someone who sets their words to music has still known them longest" {
  var family = small_family()
  family.hand_on(landmark, ben, :memory)
  family.grow_older(each(0, 5))
  family.hand_on(landmark, cora, :song, is_misheard: true)
  family.bury(ada)
  family.hand_on(5, ben, :song)
  expect gather(family).verdicts[0].agreed == :original
}

test "someone who forgets, and then studies their own keepsake, starts afresh" {
  var family = small_family()
  family.hand_on(landmark, ada, :sampler)
  family.hand_on(landmark, cora, :song, is_misheard: true)
  family.lose(landmark, :forgotten)
  family.hand_on(5, ada, :memory)
  expect gather(family).verdicts[0].agreed == :slipped
}

test "the box opens only on the fourth return" {
  var family = small_family()
  var opened = List<Bool>()
  for _ in 0..4 {
    family.grow_older(75)
    opened.push(gather(family).opens_box())
  }

  expect opened == [false, false, false, true]
  family.lose(4, :forgotten)
  expect not gather(family).opens_box()
}
