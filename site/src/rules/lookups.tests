import ./links { Form }
import ./samples { ada, ben, cora, landmark, paces, small_family }

test "a chain names each carrier back to the founder, even those who have died" {
  var family = small_family()
  family.hand_on(paces, ben, :memory)
  family.hand_on(landmark, cora, :memory)
  family.hand_on(5, ben, :brass)
  family.bury(ben)
  family.hand_on(7, cora, :memory)
  expect chain(family, 8).map(link => "{family.people[link.person].name} {link.form.name}")
    == ["Ada memory", "Ben memory", "Ben brass", "Cora memory"]
}

test "a thread breaks with a gift, and not with a death that came earlier in that year" {
  var family = small_family()
  family.hand_on(landmark, ada, :sampler)
  family.hand_on(landmark, ben, :memory)
  for person in [ada, ben] { family.bury(person) }
  family.lose(5, :given_away)
  expect last_lost(family, :landmark)?.id == 5
}

test "of two gifts in one year it breaks with the second, whichever was made first" {
  var family = small_family()
  for form in [Form.sampler, Form.brass] { family.hand_on(landmark, ada, form) }
  family.bury(ada)
  gifts = each([5, 6], [6, 5])
  for id in gifts { family.lose(id, :given_away) }
  expect last_lost(family, :landmark)?.id == gifts[1]
}
