import random
import ./lookups { household }
import ./omens { Threat }
import ./samples { ada, ben, dan, small_family, someone }

fn after(take valley: Valley, years: Int, threat: Threat, seed: Int) -> Valley {
  var rng = random.new(seed)
  for _ in 0..years by 5 {
    valley.family.grow_older(5)
    live_on(edit valley, Omen { threat, house: :inn }, edit rng)
  }

  valley
}

fn small_valley() -> Valley { Valley { seed: 0, family: small_family() } }

test "the founder lives to see a second turn, and nobody lives for ever" (seed: Int) {
  expect after(small_valley(), 10, :calm, seed).family.people[ada].is_alive()
  expect not after(small_valley(), 65, :calm, seed).family.people[ada].is_alive()
}

test "fever strikes only the house that the omen names" {
  var victims = List<Text>()
  for seed in 0..50 {
    entries = after(small_valley(), 5, :fever, seed).chronicle
    victims.extend(entries.map(entry => entry.text).filter(text => text.contains("fever")))
  }

  expect victims.size > 0 and victims.all(text => text == "Dan died of the fever, aged 24.")
}

test "a farmer stays when others leave" {
  var valley = small_valley()
  valley.family.train(ben, :farmer)
  left = List
    .filled_by(30, seed => after(valley, 20, :exodus, seed))
    .flat_map(it => emigrants(it.family))
  expect left.any(person => person.id == dan) and not left.any(person => person.id == ben)
}

test "a couple has children only while there are beds for them" {
  var valley = small_valley()
  carry_out(edit valley.family, 0, :marry(ben, :farm))
  sizes = List.filled_by(30, seed => household(after(valley, 15, :calm, seed).family, :farm).size)
  expect sizes.max() == 6
}

test "the comet calls someone home only if there's a bed for them" {
  var valley = small_valley()
  valley.family.move(dan, none)
  for house in House.all {
    while household(valley.family, house).size < 6 {
      valley.family.welcome(someone("Eve", 1755, house))
    }
  }

  var rng = random.new(0)
  for _ in 0..30 { call_home(edit valley, edit rng) }
  expect valley.family.people[dan].whereabouts == :away and valley.chronicle.is_empty()

  valley.family.bury(household(valley.family, :forge)[0].id)
  for _ in 0..30 { call_home(edit valley, edit rng) }
  expect valley.family.people[dan].whereabouts == :home(:forge)
  expect valley.chronicle.map(it => it.text) == ["Dan saw the comet and came home to the Forge."]
}

test "a birth between two of the chronicle's years says when it was" {
  var valley = small_valley()
  carry_out(edit valley.family, 0, :marry(ben, :farm))
  later = after(valley, 5, :calm, 2)
  child = later.family.people[valley.family.people.size]
  expect child.born < 1765
  expect later.chronicle.any(it => it.topic == :birth and it.text.ends_with(" in {child.born}."))
}
