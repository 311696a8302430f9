// What five years do to the instructions. Each kind of carrier has its own way of losing them:
// people forget, songs drift, samplers burn or rot, and brass is pawned.
import random { Rng }
import ./choices { listening_age }
import ./family { Family, continues, is_handed_on, is_taken }
import ./links { Link, hangs_in }
import ./lookups { household, knowledge }
import ./omens { Omen }
import ./people { Person, old_age }
import ./valley { Valley, goes_on }

type Mishap = forgotten | burned | rotted | pawned

pub fn wear_on(edit valley: Valley, omen: Omen, edit rng: Rng) {
  claim goes_on(old valley, valley) and valley.family.people == old valley.family.people
  claim only_wears(old valley.family, valley.family)
  claim every id in old valley.family.links.size..valley.family.links.size {
    is_overheard(valley.family, valley.family.links[id])
  }

  wear_out(edit valley, omen, edit rng)
  spread(edit valley, edit rng)
}

// Each link that there was is as it was, or has just met with a mishap. What's in pawn is safe.
spec fn only_wears(before: Family, after: Family) -> Bool {
  before.links.size <= after.links.size and every id, was in before.links {
    now = after.links[id]
    now == was
      or (was.ending is none and was.stay().place != :pawnshop and is_worn(was, now, after.year))
  }
}

spec fn is_worn(was: Link, now: Link, year: Int) -> Bool {
  if was.form == :brass { return is_taken(was, now, year, :pawnshop) }
  now.travels == was.travels and now.ending?.loss is some(:forgotten | :burned | :rotted)
}

// All that anyone learns unbidden is what a child picks up from a song or a keepsake, which is
// still there in the child's own house.
spec fn is_overheard(family: Family, link: Link) -> Bool {
  source = link.source else return false
  from = family.links.get(source) else return false
  child = family.people.get(link.person) else return false
  is_at_hand = match from.form {
    :memory => false
    :song => link.form == :song and family.people[from.person].whereabouts == child.whereabouts
    :sampler | :brass =>
      link.form == :memory and hangs_in(from, link.house) and link.wording == from.wording
  }

  is_at_hand
    and from.ending is none
    and link.travels.is_empty()
    and link.year == family.year
    and child.whereabouts == :home(link.house)
    and 5 <= family.year - child.born <= 17
}

fn wear_out(edit valley: Valley, omen: Omen, edit rng: Rng) {
  claim goes_on(old valley, valley) and valley.family.people == old valley.family.people
  claim valley.family.links.size == old valley.family.links.size
  claim only_wears(old valley.family, valley.family)

  for id in 0..valley.family.links.size {
    invariant goes_on(old valley, valley) and only_wears(old valley.family, valley.family)

    link = valley.family.links[id]
    if not link.survives() or link.is_in_pawn() { continue }
    (mishap, risk) = peril(valley, link, omen)
    if rng.chance(risk) {
      prove not identical(risk, 0.0)
      match mishap {
        :forgotten => valley.family.lose(link.id, :forgotten)
        :burned => valley.family.lose(link.id, :burned)
        :rotted => valley.family.lose(link.id, :rotted)
        :pawned => valley.family.take_to(link.id, :pawnshop)
      }

      valley.note(:mishap, lament(valley, link, mishap))
    }
  }
}

fn spread(edit valley: Valley, edit rng: Rng) {
  claim only_overhears(old valley, valley)

  for link in valley.family.links.filter(it => it.form != :memory) {
    invariant only_overhears(old valley, valley)

    for person in household(valley.family, valley.family.house_of(link) else continue) {
      if can_pick_up(valley, person, link) { overhear(edit valley, person, link, edit rng) }
    }
  }
}

spec fn only_overhears(before: Valley, after: Valley) -> Bool {
  goes_on(before, after)
    and after.family.people == before.family.people
    and every id, link in after.family.links {
      if id < before.family.links.size {
        link == before.family.links[id]
      } else {
        is_overheard(after.family, link)
      }
    }
}

// What might befall a link in these five years, and the chance of that.
fn peril(valley: Valley, link: Link, omen: Omen) -> (Mishap, F64) {
  claim (link.form, result.0) is (:memory | :song, :forgotten)
    | (:sampler, :burned | :rotted)
    | (:brass, :pawned)
  claim if result.0 == :forgotten and valley.family.people[link.person].nature == :sharp {
    identical(result.1, 0.0)
  }

  person = valley.family.people[link.person]
  is_neglected = link.shelf() is some(house) and household(valley.family, house).is_empty()

  match link.form {
    :memory | :song if person.nature == :sharp => (:forgotten, 0.0)
    :memory => (:forgotten, forgetfulness(person, link, valley.family.year))
    :song => (:forgotten, if omen.threat == :new_music { 0.3 } else { 0.0 })
    :sampler if omen.strikes(:fire, link.shelf()) => (:burned, 0.6)
    :sampler => (:rotted, if is_neglected { 0.25 } else { 0.04 })
    :brass if omen.threat == :hard_times => (:pawned, 0.45)
    :brass => (:pawned, if is_neglected { 0.25 } else { 0.01 })
  }
}

// What's learned in childhood is safe until old age, unless the child is a dreamer.
fn forgetfulness(person: Person, link: Link, year: Int) -> F64 {
  if person.nature == :dreamy or person.age(year) >= old_age { return 0.1 }
  if person.is_child(link.year) { 0.0 } else { 0.04 }
}

fn lament(valley: Valley, link: Link, mishap: Mishap) -> Text {
  match mishap {
    :burned => "Fire took {valley.keepsake(link.id)}."
    :rotted => "Moths ate {valley.keepsake(link.id)}."
    :pawned => "{valley.keepsake(link.id)} was pawned."
    :forgotten => "{valley.carrier(link)} forgot the {link.instruction.title}."
  }
}

fn can_pick_up(valley: Valley, person: Person, link: Link) -> Bool {
  year = valley.family.year
  person.age(year) >= listening_age
    and person.is_child(year)
    and knowledge(valley.family, person.id, link.instruction) is none
}

// Children catch songs easily, though not always rightly. They less often puzzle out a keepsake
// without being shown it, but when they do they have its exact words.
fn overhear(edit valley: Valley, child: Person, link: Link, edit rng: Rng) {
  proved require valley.family.people.get(child.id) == child
  proved require valley.family.links.get(link.id) == link and link.form != :memory
  proved require valley.family.can_reach(child.id, link.id)
  proved require 5 <= valley.family.year - child.born <= 17
  proved require knowledge(valley.family, child.id, link.instruction) is none

  claim only_overhears(old valley, valley)

  // Either nothing happens, or the child really learns it and the chronicle says how.
  claim valley == old valley
    or (valley.family.links.last() is some(added)
      and is_handed_on(
        old valley.family,
        link.id,
        child.id,
        added.form,
        added.wording != link.wording,
        valley.family,
      )
      and valley.chronicle.size == old valley.chronicle.size + 1
      and valley.chronicle.last() is some(entry)
      and tells_of(old valley, link, added, entry.text))

  chance = if link.form == :song { 0.65 } else if child.nature == :curious { 0.7 } else { 0.25 }
  if not rng.chance(chance) { return }
  (carrier, title) = (valley.carrier(link), link.instruction.title)

  if link.form.is_keepsake {
    valley.family.hand_on(link.id, child.id, :memory)
    valley.note(:learning, "{child.name} puzzled out the {title} from {carrier}.")
  } else if rng.chance(0.2) {
    valley.family.hand_on(link.id, child.id, :song, is_misheard: true)
    heard = link.instruction.key_word(link.wording.misheard(), valley.seed)
    valley.note(
      :mishap,
      "{carrier} sang “{valley.key_word(link)}”, but {child.name} heard “{heard}”.",
    )
  } else {
    valley.family.hand_on(link.id, child.id, :song)
    valley.note(:learning, "{child.name} caught the song of the {title} from {carrier}.")
  }
}

spec fn tells_of(valley: Valley, from: Link, added: Link, text: Str) -> Bool {
  (child, carrier, title) =
    (valley.name(added.person), valley.carrier(from), added.instruction.title)
  if added.form == :memory {
    return text == "{child} puzzled out the {title} from {carrier}."
  }

  if added.wording == from.wording {
    return text == "{child} caught the song of the {title} from {carrier}."
  }

  text == "{carrier} sang “{valley.key_word(from)}”, but {child} heard “{valley.key_word(added)}”."
}
