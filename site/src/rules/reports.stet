// The words in which the player's doings are reported, beside the turn and in the chronicle.
import ./choices { Deed }
import ./people { House }
import ./promises/choosing { tells_of_carrying, tells_of_learning }
import ./valley { Topic, Valley }
import ./words { in_a_list }

pub fn report(valley: Valley, deed: Deed) -> (Topic, Text) {
  match deed {
    :learned(source, person) => (:learning, report_learning(valley, source, person))
    :made(id) => {
      work = valley.family.links[id]
      (
        :learning,
        "{valley.name(work.person)} made a {work.form.name} of the {work.instruction.title}.",
      )
    }
    :apprenticed(person, house) =>
      (:journey, "{valley.name(person)} was apprenticed at the {house.title}.")
    :married(person, spouse, house) =>
      (:wedding, "{valley.name(person)} married {valley.name(spouse)} at the {house.title}.")
    :moved(person, along, house) => {
      names = [valley.name(person)] + along.map(it => it.name)
      (:journey, "{in_a_list(names)} moved to the {house.title}.")
    }
    :carried(ids, from, to) => (:journey, report_carrying(valley, ids, from, to))
    :redeemed(id, house) =>
      (:journey, "{valley.keepsake(id)} was redeemed from the pawnshop to the {house.title}.")
    :gave_away(id, from) =>
      (:journey, "{valley.keepsake(id)} was given away from the {from.title}.")
  }
}

pub fn report_learning(valley: Valley, source: Int, person: Int) -> Text {
  require 0 <= source < valley.family.links.size and 0 <= person < valley.family.people.size

  claim tells_of_learning(valley.family, source, person, result)

  link = valley.family.links[source]
  (learner, carrier, title) = (valley.name(person), valley.carrier(link), link.instruction.title)
  if link.form.is_keepsake { return "{learner} learned the {title} from {carrier}." }
  "{carrier} told {learner} the {title}."
}

fn report_carrying(valley: Valley, ids: [Int], from: House, to: House) -> Text {
  require ids.size > 0 and every id in ids { 0 <= id < valley.family.links.size }

  claim tells_of_carrying(valley.family, ids, from, to, result)

  names = ids.map(id => valley.keepsake(id))
  verb = if ids.size == 1 { "was" } else { "were" }
  "{in_a_list(names)} {verb} carried from the {from.title} to the {to.title}."
}
