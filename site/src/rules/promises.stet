// When each choice is allowed, and what it does. choices.stet is proved against this file, which is
// written from README.md and the guide. It shares none of that code's constants or helpers, so that
// a slip there isn't made here too.
import ./choices { Choice }
import ./family { Family, has_room, is_handed_on, is_in_mind, shelved, sleepers }
import ./kin { is_parent_of }
import ./links { Form, Link }
import ./people { House, Person }

pub spec fn is_fair(family: Family, choice: Choice) -> Bool {
  match choice {
    :learn(source, person) => may_learn(family, source, person)
    :make(source) => may_make(family, source)
    :apprentice(id, house) => family.people.get(id) is some(child)
      and child.whereabouts is :home(_)
      and child.trade is none
      and 8 <= family.year - child.born <= 17
      and (child.whereabouts == :home(house) or sleepers(family.people, house) < 6)
    :marry(id, house) => family.people.get(id) is some(single)
      and single.whereabouts is :home(_)
      and single.spouse is none
      and 18 <= family.year - single.born <= 40
      and has_room(family.people, house, id, 1)
    :move_in(id, house) => family.people.get(id) is some(elder)
      and elder.whereabouts is :home(here)
      and here != house
      and family.year - elder.born > 40
      and sleepers(family.people, house)
          + 1
          + family.people.count(it => goes_with(family, elder, it))
        <= 6
  }
}

spec fn may_learn(family: Family, source: Int, person: Int) -> Bool {
  from = family.links.get(source) else return false
  learner = family.people.get(person) else return false
  teller = family.people[from.person]
  is_at_hand = match from.form {
    :sampler | :brass => learner.whereabouts == :home(from.house)
    :memory | :song => teller.whereabouts == learner.whereabouts and family.year - teller.born >= 10
  }

  knows_it = any link in family.links { is_in_mind(link, person) and says_the_same(link, from) }
  from.ending is none
    and learner.whereabouts is :home(_)
    and family.year - learner.born >= 5
    and is_at_hand
    and not knows_it
}

spec fn may_make(family: Family, source: Int) -> Bool {
  from = family.links.get(source) else return false
  maker = family.people[from.person]
  :home(house) = maker.whereabouts else return false
  form = handiwork(maker) else return false
  if not is_in_mind(from, maker.id) or family.year - maker.born < 18 { return false }
  if form == :song { return from.form != :song }

  shelved(family.links, house) < 3 and not any link in family.links {
    link.ending is none and link.house == house and link.form == form and says_the_same(link, from)
  }
}

spec fn handiwork(maker: Person) -> Form? {
  trade = maker.trade else return none
  match trade {
    :farmer => none
    :weaver => :sampler
    :fiddler => :song
    :smith => :brass
  }
}

spec fn says_the_same(a: Link, b: Link) -> Bool {
  a.instruction == b.instruction and a.wording == b.wording
}

pub spec fn goes_with(family: Family, elder: Person, other: Person) -> Bool {
  (other.spouse == elder.id and other.whereabouts is not :dead(_))
    or (is_parent_of(elder, other)
      and family.year - other.born < 18
      and other.trade is none
      and other.whereabouts == elder.whereabouts)
}

// Whether `after` is `before` with this choice carried out, and nothing else.
pub spec fn is_carried_out(before: Family, choice: Choice, after: Family) -> Bool {
  match choice {
    :learn(source, person) => is_handed_on(before, source, person, :memory, false, after)
    :make(source) => before.links.get(source) is some(from)
      and handiwork(before.people[from.person]) is some(form)
      and is_handed_on(before, source, from.person, form, false, after)
    :apprentice(id, house) =>
      teaches_nothing(before, after) and is_apprenticed(before, id, house, after)
    :marry(id, house) => teaches_nothing(before, after) and is_wedded(before, id, house, after)
    :move_in(id, house) => teaches_nothing(before, after) and has_moved(before, id, house, after)
  }
}

spec fn teaches_nothing(before: Family, after: Family) -> Bool {
  after.links == before.links and after.year == before.year
}

spec fn is_apprenticed(before: Family, id: Int, house: House, after: Family) -> Bool {
  child = before.people.get(id) else return false
  apprentice = Person { ..child, whereabouts: :home(house), trade: house.trade }
  after.people == before.people.with_item_at(id, apprentice)
}

spec fn is_wedded(before: Family, id: Int, house: House, after: Family) -> Bool {
  single = before.people.get(id) else return false
  newcomer = after.people.last() else return false
  wedded = Person { ..single, whereabouts: :home(house), spouse: newcomer.id }
  after.people == before.people.with_item_at(id, wedded) + [newcomer]
    and newcomer.whereabouts == :home(house)
    and newcomer.parent is none
    and before.year - newcomer.born >= 18
}

spec fn has_moved(before: Family, person: Int, house: House, after: Family) -> Bool {
  elder = before.people.get(person) else return false
  after.people.size == before.people.size and every id, was in before.people {
    goes = id == person or goes_with(before, elder, was)
    after.people[id] == if goes { Person { ..was, whereabouts: :home(house) } } else { was }
  }
}

// Whether `text` names the right people, instruction and house for a choice that's been carried
// out.
pub spec fn is_reported(before: Family, choice: Choice, family: Family, text: Str) -> Bool {
  match choice {
    :learn(source, id) => tells_of_lesson(family, source, id, text)
    :make(source) => family.links.get(source) is some(from)
      and family.people.get(from.person) is some(maker)
      and handiwork(maker) is some(form)
      and text == "{maker.name} made a {form.name} of the {from.instruction.title}."
    :apprentice(id, house) => family.people.get(id) is some(child)
      and text == "{child.name} was apprenticed at the {house.title}."
    :marry(id, house) => family.people.get(id) is some(person)
      and person.spouse is some(spouse)
      and text == "{person.name} married {family.people[spouse].name} at the {house.title}."
    :move_in(id, house) => tells_of_move(before, id, house, text)
  }
}

spec fn tells_of_move(before: Family, id: Int, house: House, text: Str) -> Bool {
  elder = before.people.get(id) else return false
  names = [elder.name] + before.people.filter(it => goes_with(before, elder, it)).map(it => it.name)
  last = names.size - 1
  movers = if last == 0 { names[0] } else { "{names[..last].join(", ")} and {names[last]}" }
  text == "{movers} moved to the {house.title}."
}

spec fn tells_of_lesson(family: Family, source: Int, id: Int, text: Str) -> Bool {
  from = family.links.get(source) else return false
  learner = family.people.get(id) else return false
  (holder, title) = (family.people[from.person].name, from.instruction.title)
  match from.form {
    :memory | :song => text == "{holder} told {learner.name} the {title}."
    :sampler | :brass =>
      text == "{learner.name} learned the {title} from {holder}’s {from.form.name}."
  }
}
