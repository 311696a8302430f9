// When each choice is allowed, what it does and how it's reported. The rules are proved against the
// files in this folder, which are written from README.md and the guide. Keep them apart from the
// code that they check, so that a slip there isn't made here too.
import ../choices { Choice }
import ../family { Family, ended, has_room, is_handed_on, is_in_mind, is_taken, shelved, sleepers }
import ../links { Ending, Form, Link, hangs_in }
import ../people { House, Person }
import ./kin { is_parent_of }

pub spec fn is_fair(family: Family, choice: Choice) -> Bool {
  match choice {
    :learn(source, person) => may_learn(family, source, person)
    :make(source) => may_make(family, source)
    :apprentice(id, house) => family.people.get(id) is some(child)
      and child.whereabouts is :home(_)
      and child.trade is none
      and 8 <= family.year - child.born <= 17
      and (child.whereabouts == :home(house) or sleepers(family.people, house) < 6)
    :marry(id, house) => family.people.get(id) is some(single)
      and single.whereabouts is :home(_)
      and single.spouse is none
      and 18 <= family.year - single.born <= 40
      and has_room(family.people, house, id, 1)
    :move_in(id, house) => family.people.get(id) is some(elder)
      and elder.whereabouts is :home(here)
      and here != house
      and family.year - elder.born > 40
      and sleepers(family.people, house)
          + 1
          + family.people.count(it => goes_with(family, elder, it))
        <= 6
    :carry(ids, house) => may_carry(family, ids, house)
    :redeem(id, house) => family.links.get(id) is some(keepsake)
      and keepsake.ending is none
      and keepsake.stay().place == :pawnshop
      and may_take_in(family, [id], house)
    :give_away(id) => family.links.get(id) is some(it) and any house: House { hangs_in(it, house) }
  }
}

pub spec fn may_carry(family: Family, ids: [Int], house: House) -> Bool {
  ids.size > 0
    and (every i, id in ids { not ids[..i].has(id) })
    and (any from: House {
      from != house and every id in ids { family.links.get(id) is some(it) and hangs_in(it, from) }
    })
    and may_take_in(family, ids, house)
}

pub spec fn may_take_in(family: Family, ids: [Int], house: House) -> Bool {
  (any it in family.people {
    it.whereabouts == :home(house) and family.year - it.born >= 18
  })
    and shelved(family.links, house) + ids.size <= 3
    and every id in ids {
      family.links.get(id) is some(keepsake) and not any link in family.links {
        hangs_in(link, house) and link.form == keepsake.form and says_the_same(link, keepsake)
      }
    }
}

pub spec fn may_learn(family: Family, source: Int, person: Int) -> Bool {
  from = family.links.get(source) else return false
  learner = family.people.get(person) else return false
  teller = family.people[from.person]
  is_at_hand = match from.form {
    :sampler | :brass => learner.whereabouts is :home(house) and hangs_in(from, house)
    :memory | :song => teller.whereabouts == learner.whereabouts and family.year - teller.born >= 10
  }

  knows_it = any link in family.links { is_in_mind(link, person) and says_the_same(link, from) }
  from.ending is none
    and learner.whereabouts is :home(_)
    and family.year - learner.born >= 5
    and is_at_hand
    and not knows_it
}

spec fn may_make(family: Family, source: Int) -> Bool {
  from = family.links.get(source) else return false
  maker = family.people[from.person]
  :home(house) = maker.whereabouts else return false
  form = handiwork(maker) else return false
  if not is_in_mind(from, maker.id) or family.year - maker.born < 18 { return false }
  if form == :song { return from.form != :song }

  shelved(family.links, house) < 3 and not any link in family.links {
    hangs_in(link, house) and link.form == form and says_the_same(link, from)
  }
}

spec fn handiwork(maker: Person) -> Form? {
  trade = maker.trade else return none
  match trade {
    :farmer => none
    :weaver => :sampler
    :fiddler => :song
    :smith => :brass
  }
}

pub spec fn says_the_same(a: Link, b: Link) -> Bool {
  a.instruction == b.instruction and a.wording == b.wording
}

pub spec fn goes_with(family: Family, elder: Person, other: Person) -> Bool {
  (other.spouse == elder.id and other.whereabouts is not :dead(_))
    or (is_parent_of(elder, other)
      and family.year - other.born < 18
      and other.trade is none
      and other.whereabouts == elder.whereabouts)
}

// Whether `after` is `before` with this choice carried out, and nothing else.
pub spec fn is_carried_out(before: Family, choice: Choice, after: Family) -> Bool {
  match choice {
    :learn(source, person) => is_handed_on(before, source, person, :memory, false, after)
    :make(source) => before.links.get(source) is some(from)
      and handiwork(before.people[from.person]) is some(form)
      and is_handed_on(before, source, from.person, form, false, after)
    :apprentice(id, house) =>
      teaches_nothing(before, after) and is_apprenticed(before, id, house, after)
    :marry(id, house) => teaches_nothing(before, after) and is_wedded(before, id, house, after)
    :move_in(id, house) => teaches_nothing(before, after) and has_moved(before, id, house, after)
    :carry(ids, house) => are_hung(before, ids, house, after)
    :redeem(id, house) => are_hung(before, [id], house, after)
    :give_away(id) => is_given_away(before, id, after)
  }
}

spec fn is_given_away(before: Family, id: Int, after: Family) -> Bool {
  was = before.links.get(id) else return false
  gift = Link { ..was, ending: Ending { year: before.year, loss: :given_away } }
  after.links == before.links.with_item_at(id, gift)
    and after.people == before.people
    and after.year == before.year
}

// These keepsakes each have one more stay. Their words, their makers and all that anyone has
// learned are as they were.
pub spec fn are_hung(before: Family, ids: [Int], house: House, after: Family) -> Bool {
  after.people == before.people
    and after.year == before.year
    and after.links.size == before.links.size
    and every id, was in before.links {
      now = after.links[id]
      if ids.has(id) { is_taken(was, now, before.year, :shelf(house)) } else { now == was }
    }
}

spec fn teaches_nothing(before: Family, after: Family) -> Bool {
  after.links == before.links and after.year == before.year
}

spec fn is_apprenticed(before: Family, id: Int, house: House, after: Family) -> Bool {
  child = before.people.get(id) else return false
  apprentice = Person { ..child, whereabouts: :home(house), trade: house.trade }
  after.people == before.people.with_item_at(id, apprentice)
}

spec fn is_wedded(before: Family, id: Int, house: House, after: Family) -> Bool {
  single = before.people.get(id) else return false
  newcomer = after.people.last() else return false
  wedded = Person { ..single, whereabouts: :home(house), spouse: newcomer.id }
  after.people == before.people.with_item_at(id, wedded) + [newcomer]
    and newcomer.whereabouts == :home(house)
    and newcomer.parent is none
    and before.year - newcomer.born >= 18
}

spec fn has_moved(before: Family, person: Int, house: House, after: Family) -> Bool {
  elder = before.people.get(person) else return false
  after.people.size == before.people.size and every id, was in before.people {
    goes = id == person or goes_with(before, elder, was)
    after.people[id] == if goes { Person { ..was, whereabouts: :home(house) } } else { was }
  }
}

// Whether `text` names the right people, instruction and house for a choice that's been carried
// out.
pub spec fn is_reported(before: Family, choice: Choice, family: Family, text: Str) -> Bool {
  match choice {
    :learn(source, id) => tells_of_learning(family, source, id, text)
    :make(source) => family.links.get(source) is some(from)
      and family.people.get(from.person) is some(maker)
      and handiwork(maker) is some(form)
      and text == "{maker.name} made a {form.name} of the {from.instruction.title}."
    :apprentice(id, house) => family.people.get(id) is some(child)
      and text == "{child.name} was apprenticed at the {house.title}."
    :marry(id, house) => family.people.get(id) is some(person)
      and person.spouse is some(spouse)
      and text == "{person.name} married {family.people[spouse].name} at the {house.title}."
    :move_in(id, house) => tells_of_move(before, id, house, text)
    :carry(ids, house) => ids.size > 0
      and before.links.get(ids[0])?.stay().place is some(:shelf(from))
      and tells_of_carrying(family, ids, from, house, text)
    :redeem(id, house) =>
      text == "{name_of_keepsake(family, id)} was redeemed from the pawnshop to the {house.title}."
    :give_away(id) => before.links.get(id)?.stay().place is some(:shelf(house))
      and text == "{name_of_keepsake(family, id)} was given away from the {house.title}."
  }
}

pub spec fn tells_of_carrying(
  family: Family,
  ids: [Int],
  from: House,
  to: House,
  text: Str,
) -> Bool {
  opaque
  if ids.is_empty() { return false }
  names = ids.map(id => name_of_keepsake(family, id))
  last = names.size - 1
  load = if last == 0 { names[0] } else { "{names[..last].join(", ")} and {names[last]}" }
  verb = if last == 0 { "was" } else { "were" }
  text == "{load} {verb} carried from the {from.title} to the {to.title}."
}

pub spec fn name_of_keepsake(family: Family, id: Int) -> Text {
  link = family.links.get(id) else return ""
  "{family.people[link.person].name}’s {link.form.name} of the {link.instruction.title}"
}

spec fn tells_of_move(before: Family, id: Int, house: House, text: Str) -> Bool {
  elder = before.people.get(id) else return false
  names = [elder.name] + before.people.filter(it => goes_with(before, elder, it)).map(it => it.name)
  last = names.size - 1
  movers = if last == 0 { names[0] } else { "{names[..last].join(", ")} and {names[last]}" }
  text == "{movers} moved to the {house.title}."
}

pub spec fn tells_of_learning(family: Family, source: Int, id: Int, text: Str) -> Bool {
  from = family.links.get(source) else return false
  learner = family.people.get(id) else return false
  (holder, title) = (family.people[from.person].name, from.instruction.title)
  match from.form {
    :memory | :song => text == "{holder} told {learner.name} the {title}."
    :sampler | :brass =>
      text == "{learner.name} learned the {title} from {holder}’s {from.form.name}."
  }
}
