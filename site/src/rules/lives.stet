// What five years do to people when nobody is arranging things.
import random { Rng }
import ./choices { carry_out, free_beds, last_wedding_age, refusal }
import ./family { Family }
import ./links { founder }
import ./lookups { emigrants, known_by, residents }
import ./newcomers { baby }
import ./omens { Omen }
import ./people { House, Person }
import ./promises/kin { has_settled_parents }
import ./valley { Valley, goes_on }
import ./words { in_a_list }

const most_children = 3
const last_birth_age = 45

// The founder is spared until this year, so that the player has two turns with her.
const founder_safe_until = 1770

// The chance of dying within five years.
table frailty(age: Int) -> F64 {
  0..=49  => 0.01
  50..=59 => 0.08
  60..=69 => 0.25
  70..=79 => 0.5
  80..=89 => 0.75
  else    => 1.0
}

// Nobody learns an instruction or a trade just by being born, marrying, leaving or coming home. A
// link ends only if it was in the head of someone who has died.
spec fn only_lives(before: Valley, after: Valley) -> Bool {
  (people, links) = (after.family.people, after.family.links)
  goes_on(before, after)
    and keeps_households(before.family, after.family)
    and (if has_settled_parents(before.family) { has_settled_parents(after.family) })
    and links.size == before.family.links.size
    and (every id, was in before.family.people { people[id].trade == was.trade })
    and (every id in before.family.people.size..people.size {
      people[id].parent is none or people[id].trade is none
    })
    and every id, was in before.family.links {
      links[id] == was
        or (was.form is :memory | :song and people[was.person].whereabouts is :dead(_))
    }
}

// The years never take the married, a farmer or anyone under 28 or over 40 from their house, except
// by death.
pub spec fn keeps_households(before: Family, after: Family) -> Bool {
  before.people.size <= after.people.size and every id, was in before.people {
    now = after.people[id].whereabouts
    is_settled = was.spouse is not none
      or was.trade == :farmer
      or after.year - was.born < 28
      or before.year - was.born > 40
    if is_settled and was.whereabouts is :home(_) { now == was.whereabouts or now is :dead(_) }
  }
}

// Everyone who's in a house afterward was there already, apart from babies and grown newcomers.
pub spec fn nobody_moves_in(before: Family, after: Family) -> Bool {
  every id, now in after.people {
    if id < before.people.size {
      now.whereabouts is not :home(_) or now.whereabouts == before.people[id].whereabouts
    } else {
      after.year - now.born < 5 or after.year - now.born >= 18
    }
  }
}

pub fn live_on(edit valley: Valley, omen: Omen, edit rng: Rng) {
  claim only_lives(old valley, valley)
  claim nobody_moves_in(old valley.family, valley.family)

  mourn(edit valley, omen, edit rng)
  have_children(edit valley, edit rng)
  for id in 0..valley.family.people.size {
    person = valley.family.people[id]
    if is_footloose(person, valley.family.year) {
      leave_or_settle(edit valley, person, omen, edit rng)
    }
  }
}

fn mourn(edit valley: Valley, omen: Omen, edit rng: Rng) {
  claim only_lives(old valley, valley)
  claim nobody_moves_in(old valley.family, valley.family)

  year = valley.family.year
  for person in valley.family.people.filter(it => it.is_alive()) {
    if person.id == founder and year <= founder_safe_until { continue }
    age = person.age(year)
    felt_age = if person.nature == :hardy { max(age - 12, 0) } else { age }
    has_fever = omen.strikes(:fever, person.house()) and rng.chance(0.22)

    if has_fever or rng.chance(frailty(felt_age)) {
      valley.note(:death, obituary(valley, person, has_fever))
      valley.family.bury(person.id)
    }
  }
}

fn obituary(valley: Valley, person: Person, has_fever: Bool) -> Text {
  var text = "{person.name} died"
  if has_fever { text.add(" of the fever") }
  if person.whereabouts == :away { text.add(" far from home") }
  text.add(", aged {person.age(valley.family.year)}")

  known = known_by(valley.family, person.id).map(link => "the {link.instruction.title}")
  if known.is_empty() { "{text}." } else { "{text}, knowing {in_a_list(known)}." }
}

fn have_children(edit valley: Valley, edit rng: Rng) {
  claim only_lives(old valley, valley)
  claim nobody_moves_in(old valley.family, valley.family)

  for parent in residents(valley.family) {
    partner = valley.family.people[parent.spouse else continue]
    if is_expecting(valley, parent, partner) and rng.chance(0.7) {
      child =
        baby(valley.family, parent, partner.looks, valley.family.year - rng.below(5), edit rng)
      valley.note(
        :birth,
        "{child.name} was born to {parent.name} and {partner.name} in {child.born}.",
      )
      valley.family.welcome(child)
    }
  }
}

// Each couple is counted once, from the side of the one who descends from the founder.
fn is_expecting(valley: Valley, parent: Person, partner: Person) -> Bool {
  house = parent.house() else return false
  mother = if parent.sex == :female { parent } else { partner }
  parent.parent is not none
    and partner.house() == house
    and mother.age(valley.family.year) <= last_birth_age
    and valley.family.people.count(it => it.parent == parent.id) < most_children
    and free_beds(valley.family, house) > 0
}

// Nobody drifts off before 28, so the player always gets a turn in which to find them a match.
fn is_footloose(person: Person, year: Int) -> Bool {
  person.spouse is none and 28 <= person.age(year) <= last_wedding_age
}

fn leave_or_settle(edit valley: Valley, person: Person, omen: Omen, edit rng: Rng) {
  proved require valley.family.people.get(person.id) == person
  proved require is_footloose(person, valley.family.year)

  claim only_lives(old valley, valley)
  claim nobody_moves_in(old valley.family, valley.family)

  house = person.house() else return
  if rng.chance(wanderlust(person, omen)) {
    valley.family.move(person.id, none)
    valley.note(:journey, "{person.name} left the valley.")
  } else if rng.chance(0.6) and refusal(valley.family, :marry(person.id, house)) is none {
    carry_out(edit valley.family, valley.seed, :marry(person.id, house)) catch _ {
      panic("the wedding was allowed")
    }

    valley.note(
      :wedding,
      "{person.name} married {valley.name(valley.family.people.size - 1)}, for love.",
    )
  }
}

fn wanderlust(person: Person, omen: Omen) -> F64 {
  if person.trade == :farmer { return 0.0 }
  if omen.threat == :exodus { 0.6 } else if person.nature == :restless { 0.5 } else { 0.1 }
}

// The comet draws some of those who left back to the valley, if there's a bed for them.
pub fn call_home(edit valley: Valley, edit rng: Rng) {
  claim only_lives(old valley, valley)
  claim every id, was in old valley.family.people {
    was.whereabouts == :away or valley.family.people[id] == was
  }

  for person in emigrants(valley.family) {
    house = House.all.first_where(it => free_beds(valley.family, it) > 0) else return
    if rng.chance(0.4) {
      valley.family.move(person.id, house)
      valley.note(:journey, "{person.name} saw the comet and came home to the {house.title}.")
    }
  }
}
