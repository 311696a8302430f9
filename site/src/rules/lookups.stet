// Questions about a family that the rules and the page both ask.
import ./family { Family, continues, is_in_mind, shelved, sleepers }
import ./instructions { Instruction }
import ./links { Link, founder }
import ./people { House, Person }

pub fn residents(family: Family) -> List<Person> {
  family.people.filter(person => person.house() is not none)
}

pub fn household(family: Family, house: House) -> List<Person> {
  claim result.size == sleepers(family.people, house)

  family.people.filter(person => person.house() == house)
}

pub fn emigrants(family: Family) -> List<Person> {
  family.people.filter(person => person.whereabouts == :away)
}

pub fn knowledge(family: Family, person: Int, instruction: Instruction) -> Link? {
  claim result == family.links.first_where(
    link => is_in_mind(link, person) and link.instruction == instruction
  )

  family.links.first_where(
    link => link.is_known() and link.person == person and link.instruction == instruction
  )
}

pub fn known_by(family: Family, person: Int) -> List<Link> {
  Instruction.all.filter_map(instruction => knowledge(family, person, instruction))
}

// The memories and songs of an instruction that those in the valley have, right or wrong.
pub fn known_in_valley(family: Family, instruction: Instruction) -> List<Link> {
  family.links.filter(
    link => link.instruction == instruction
      and link.is_known()
      and family.house_of(link) is not none
  )
}

pub fn keepsakes(family: Family, house: House) -> List<Link> {
  claim result.size == shelved(family.links, house)

  family.links.filter(link => link.shelf() == house)
}

// Every surviving link that has the founder's own words, in the valley, out of it or in pawn.
pub fn true_copies(family: Family, instruction: Instruction) -> List<Link> {
  family.links.filter(
    link => link.survives() and link.instruction == instruction and link.wording == :original
  )
}

// The link of this instruction that was lost most recently, which is where a broken thread ends.
pub fn last_lost(family: Family, instruction: Instruction) -> Link? {
  family.links[try family.losses.last_where(id => family.links[id].instruction == instruction)]
}

// No carrier is blamed who had lost an instruction while another still had it.
pub proof fn nobody_outlasts_the_last_lost(earlier: Family, later: Family, link: Int) {
  require continues(earlier, later) and 0 <= link < earlier.links.size
  require earlier.links[link].ending is none and later.links[link].ending is not none

  spec instruction = earlier.links[link].instruction
  claim last_lost(later, instruction) is some(last)
    and last.instruction == instruction
    and last.ending is not none
    and (last.id >= earlier.links.size or earlier.links[last.id].ending is none)
}

// The links by which an instruction came down from the founder to this one, oldest first.
pub fn chain(family: Family, link: Int) -> List<Link> {
  require 0 <= link < family.links.size
  claim terminates
  claim result.size > 0 and result[0].person == founder and result[0].source is none
  claim result[result.size - 1] == family.links[link]
  claim every i in 1..result.size { result[i].source == result[i - 1].id }
  claim every step in result { family.links.get(step.id) == step }
  claim every step in result { step.instruction == family.links[link].instruction }
  claim every step in result { family.people[step.person].name.size > 0 }
  decreases link

  last = family.links[link]
  source = last.source else return [last]
  chain(family, source) + [last]
}
