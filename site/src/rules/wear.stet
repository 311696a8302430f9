// What five years do to the instructions. Each kind of carrier has its own way of losing them:
// people forget, songs drift, samplers burn or rot, and brass is pawned.
import random { Rng }
import ./choices { listening_age }
import ./family { Family }
import ./links { Link, Loss }
import ./lookups { household, knowledge }
import ./omens { Omen }
import ./people { Person, old_age }
import ./valley { Valley }

pub fn wear_on(edit valley: Valley, omen: Omen, edit rng: Rng) {
  for link in valley.family.links.filter(it => it.survives()) {
    (loss, risk) = peril(valley, link, omen)
    if rng.chance(risk) {
      valley.family.lose(link.id, loss)
      valley.note(:mishap, lament(valley, link, loss))
    }
  }

  spec worn = valley.family
  for link in valley.family.links.filter(it => it.form != :memory) {
    invariant only_adds_links(worn, valley.family)

    for person in household(valley.family, valley.family.house_of(link) else continue) {
      invariant only_adds_links(worn, valley.family)

      if can_pick_up(valley, person, link) { overhear(edit valley, person, link, edit rng) }
    }
  }
}

spec fn only_adds_links(before: Family, after: Family) -> Bool {
  after.people == before.people
    and after.year == before.year
    and before.links.size <= after.links.size
    and every id, link in before.links { after.links[id] == link }
}

// How a link might be lost in these five years, and the chance of that.
fn peril(valley: Valley, link: Link, omen: Omen) -> (Loss, F64) {
  person = valley.family.people[link.person]
  is_neglected = household(valley.family, link.house).is_empty()

  match link.form {
    :memory | :song if person.nature == :sharp => (:forgotten, 0.0)
    :memory => (:forgotten, forgetfulness(person, link, valley.family.year))
    :song => (:forgotten, if omen.threat == :new_music { 0.3 } else { 0.0 })
    :sampler if omen.strikes(:fire, link.house) => (:burned, 0.6)
    :sampler => (:rotted, if is_neglected { 0.25 } else { 0.04 })
    :brass if omen.threat == :hard_times => (:pawned, 0.45)
    :brass => (:pawned, if is_neglected { 0.25 } else { 0.01 })
  }
}

// What's learned in childhood is safe until old age, unless the child is a dreamer.
fn forgetfulness(person: Person, link: Link, year: Int) -> F64 {
  if person.nature == :dreamy or person.age(year) >= old_age { return 0.1 }
  if person.is_child(link.year) { 0.0 } else { 0.04 }
}

fn lament(valley: Valley, link: Link, loss: Loss) -> Text {
  (carrier, title) = (valley.carrier(link), link.instruction.title)
  match loss {
    :burned => "Fire took {carrier} of the {title}."
    :rotted => "Moths ate {carrier} of the {title}."
    :pawned => "{carrier} of the {title} was pawned."
    :forgotten | :died | :replaced => "{carrier} forgot the {title}."
  }
}

fn can_pick_up(valley: Valley, person: Person, link: Link) -> Bool {
  year = valley.family.year
  person.age(year) >= listening_age
    and person.is_child(year)
    and knowledge(valley.family, person.id, link.instruction) is none
}

// Children catch songs easily, though not always rightly. They less often puzzle out a keepsake
// without being shown it, but when they do they have its exact words.
fn overhear(edit valley: Valley, child: Person, link: Link, edit rng: Rng) {
  proved require valley.family.people.get(child.id) == child
  proved require valley.family.links.get(link.id) == link and link.form != :memory
  proved require 5 <= valley.family.year - child.born <= 17
  proved require knowledge(valley.family, child.id, link.instruction) is none

  claim only_adds_links(old valley.family, valley.family)

  chance = if link.form == :song { 0.65 } else if child.nature == :curious { 0.7 } else { 0.25 }
  if not rng.chance(chance) { return }
  (carrier, title) = (valley.carrier(link), link.instruction.title)

  if link.form.is_keepsake {
    valley.family.hand_on(link.id, child.id, :memory)
    valley.note(:learning, "{child.name} puzzled out the {title} from {carrier}.")
  } else if rng.chance(0.2) {
    valley.family.hand_on(link.id, child.id, :song, is_misheard: true)
    heard = link.instruction.key_word(link.wording.misheard(), valley.seed)
    valley.note(
      :mishap,
      "{carrier} sang “{valley.key_word(link)}”, but {child.name} heard “{heard}”.",
    )
  } else {
    valley.family.hand_on(link.id, child.id, :song)
    valley.note(:learning, "{child.name} caught the song of the {title} from {carrier}.")
  }
}
