import ./lookups { household }

test "every story starts with four at the farm and one at the inn" (seed: Int) {
  family = founding_family(seed)
  expect House.all.map(house => household(family, house).size) == [4, 0, 1, 0]
  expect Set.of(family.people.map(person => person.name)).size == 5
  expect family.people[1..].all(child => child.parent == founder)
  expect family == founding_family(seed)
}

test "a suitor is grown, and follows the trade of their house" (seed: Int, house: House) {
  family = founding_family(seed)
  newcomer = suitor(family, seed, family.people[2], house)
  expect newcomer.age(1760) >= 18 and newcomer.trade == house.trade and newcomer.house() == house
  expect not family.people.any(person => person.name == newcomer.name)
}

test "someone's four suitors have four names" (seed: Int) {
  family = founding_family(seed)
  expect Set.of(House.all.map(house => suitor(family, seed, family.people[2], house).name)).size
    == 4
}
