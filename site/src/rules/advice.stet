// A suggestion for a player who's stuck. It's short-sighted on purpose: it pays no heed to omens,
// and never thinks of making a song or a keepsake.
import ./choices { Choice, companions, free_beds, refusal }
import ./family { Family }
import ./instructions { Instruction }
import ./links { Link }
import ./lookups { household, known_by, known_in_valley, residents, true_copies }
import ./people { House }
import ./valley { Valley }
import ./words { in_a_list }

pub data Advice { choice: Choice, text: Text }

// An instruction is in danger when those who know it have fewer years than this between them.
const safe_years = 45

pub fn advise(valley: Valley) -> Advice? {
  family = valley.family
  instructions = Instruction.all.sorted_by(it => years_in_hand(family, it))
  in_danger = instructions.filter(it => years_in_hand(family, it) < safe_years)
  newlyweds = residents(family).count(it => it.spouse is not none and it.age(family.year) < 33)

  // The ideas are listed from the most pressing to the least.
  var ideas = rescues(valley)
  ideas.extend(in_danger.flat_map(it => ways_to_learn(valley, it) + ways_to_be_near(valley, it)))
  if newlyweds == 0 { ideas.extend(weddings(family)) }
  ideas.extend(
    instructions[..2].flat_map(it => ways_to_learn(valley, it) + ways_to_be_near(valley, it))
  )
  ideas.extend(instructions[2..].flat_map(it => ways_to_learn(valley, it)))
  ideas.extend(weddings(family))
  ideas.first_where(idea => refusal(family, idea.choice) is none)
}

// Roughly how many years of life are left in those in the valley who have the right words.
// Nobody counts for more than 40, since one carrier is never enough.
fn years_in_hand(family: Family, instruction: Instruction) -> Int {
  known_in_valley(family, instruction)
    .filter(link => link.wording == :original)
    .sum(link => (70 - family.people[link.person].age(family.year)).clamp(0, 40))
}

// These fetch the right words of an instruction that has them only in pawn or in empty houses. The
// houses with the most children come first.
fn rescues(valley: Valley) -> List<Advice> {
  family = valley.family
  stranded = Instruction.all
    .map(it => true_copies(family, it))
    .filter(copies => copies.all(it => is_stranded(family, it)))
    .flatten()
  homes =
    House.all.sorted_by(house => -household(family, house).count(it => it.is_child(family.year)))

  var ideas = List<Advice>()
  for link in stranded {
    if link.shelf() is some(from) {
      // One journey can bring all that's stranded on a shelf, if there's a house with room for it.
      together = stranded.filter(it => it.shelf() == from).map(it => it.id)
      for load in [together, [link.id]] {
        names = in_a_list(load.map(id => valley.keepsake(id)))
        ideas.extend(homes.map(home => Advice {
          choice: :carry(load, home),
          text: "Carry {names} from the empty {from.title} to the {home.title}",
        }))
      }
    } else {
      ideas.extend(homes.map(home => Advice {
        choice: :redeem(link.id, home),
        text: "Redeem {valley.keepsake(link.id)} to the {home.title}",
      }))
    }
  }

  ideas
}

fn is_stranded(family: Family, link: Link) -> Bool {
  link.is_in_pawn() or (link.shelf() is some(house) and household(family, house).is_empty())
}

// These are talks and studies of the right words. The youngest learners come first.
fn ways_to_learn(valley: Valley, instruction: Instruction) -> List<Advice> {
  sources = true_copies(valley.family, instruction)
  learners = residents(valley.family).filter(it => it.age(valley.family.year) < 45)
  var ideas = List<Advice>()
  for person in learners.sorted_by(it => -it.born) {
    for source in sources {
      text = "Have {person.name} learn the {instruction.title} from {valley.carrier(source)}"
      ideas.push(Advice { choice: :learn(source.id, person.id), text })
    }
  }

  ideas
}

// These put a child who lacks an instruction under the same roof as one of its carriers.
fn ways_to_be_near(valley: Valley, instruction: Instruction) -> List<Advice> {
  family = valley.family
  sources = true_copies(family, instruction)
  var ideas = List<Advice>()
  for child in residents(family).filter(it => it.is_child(family.year)) {
    if sources.any(link => link.person == child.id) { continue }
    for link in sources {
      (some(here), some(there)) = (child.house(), family.house_of(link)) else continue
      if here == there { continue }
      ideas.push(Advice {
        choice: :apprentice(child.id, there),
        text: "Apprentice {child.name} at the {there.title}, to be near the {instruction.title}",
      })

      if link.is_known() {
        movers = [valley.carrier(link)] + companions(family, link.person).map(it => it.name)
        ideas.push(Advice {
          choice: :move_in(link.person, here),
          text: "Move {in_a_list(movers)} to the {here.title}, to be near {child.name}",
        })
      }
    }
  }

  ideas
}

// Those who know the most come first, and so do the houses with the most room for children.
fn weddings(family: Family) -> List<Advice> {
  var ideas = List<Advice>()
  for person in residents(family).sorted_by(it => (-known_by(family, it.id).size, -it.born)) {
    for house in House.all.sorted_by(
      it => -free_beds(family, it) - (if person.house() == it { 3 } else { 0 })
    ) {
      ideas.push(Advice {
        choice: :marry(person.id, house),
        text: "Have {person.name} marry at the {house.title}",
      })
    }
  }

  ideas
}
