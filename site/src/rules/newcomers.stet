// Everyone who joins the story is made here: the first household, babies and suitors.
import random { Rng }
import ./family { Family, first_year }
import ./links { founder }
import ./names { first_name }
import ./people { House, Looks, Nature, Person, Sex, Shade, adult_age }
import ./promises/kin { has_settled_parents }

// A widowed weaver and her four children. The eldest has already gone to fiddle at the inn.
pub fn founding_family(seed: Int) -> Family {
  claim result.year == 1760 and result.people[founder].whereabouts == :home(:farm)
  claim has_settled_parents(result)
  claim result.links.size == 5
  claim every link in result.links { link.source is none and link.ending is none }
  claim every link in result.links { link.travels.is_empty() }

  var rng = random.new(seed)
  woman = stranger([], :female, first_year - 42, :farm, edit rng)
  husband = any_looks(edit rng)
  var family = Family(Person { ..woman, nature: :sharp, trade: :weaver })

  for age in [22, 19, 13, 8] {
    family.welcome(baby(family, family.people[founder], husband, first_year - age, edit rng))
  }

  eldest = founder + 1
  family.move(eldest, :inn)
  family.train(eldest, :fiddler)
  family
}

// `parent` is the one who descends from the founder, and has to be living in the valley.
pub fn baby(
  family: Family,
  parent: Person,
  other_parent: Looks,
  born: Int,
  edit rng: Rng,
) -> Person {
  house = parent.house() else panic("a baby is born into a household")
  sex = Sex.all[rng.below(2)]
  child = stranger(family.people, sex, born, house, edit rng)
  skin = (parent.looks.skin + other_parent.skin + rng.below(2)) / 2
  hair = if rng.chance(0.5) { parent.looks.hair } else { other_parent.hair }
  Person { ..child, parent: parent.id, looks: Looks { ..child.looks, skin, hair } }
}

// Each house has one suitor for a person in each decade, and asking again gives the same one. Only
// the name may change, since it avoids those that other weddings have brought in meanwhile.
pub fn suitor(family: Family, seed: Int, person: Person, house: House) -> Person {
  claim result.sex != person.sex and family.year - result.born >= 18
  claim result.whereabouts == :home(house) and result.trade == house.trade
  claim result.parent is none

  var rng = random.stream(seed, (family.year * 1000 + person.id) * 4 + Int(house))
  born = min(person.born + rng.between(-4, 4), family.year - adult_age)
  sex: Sex = if person.sex == :female { :male } else { :female }
  name = first_name(family.people, sex, person.born, Int(house))
  Person { ..stranger(family.people, sex, born, house, edit rng), name, trade: house.trade }
}

fn stranger(people: [Person], sex: Sex, born: Int, house: House, edit rng: Rng) -> Person {
  name = first_name(people, sex, born, rng.below(6))
  nature = Nature.all[rng.below(Nature.all.size)]
  Person { name, sex, born, whereabouts: :home(house), nature, looks: any_looks(edit rng) }
}

fn any_looks(edit rng: Rng) -> Looks {
  Looks {
    skin: any_shade(edit rng),
    hair: any_shade(edit rng),
    style: any_shade(edit rng),
    cloth: any_shade(edit rng),
  }
}

fn any_shade(edit rng: Rng) -> Shade { rng.below(6) }
