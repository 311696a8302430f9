// What's claimed of a game from one move to the next.
import ../choices { Choice }
import ../family { Family, continues }
import ../game { Game }
import ../links { Link, hangs_in }
import ../lives { keeps_households }
import ./choosing { is_carried_out, is_reported }

pub spec fn is_inhabited(family: Family) -> Bool {
  any person in family.people { person.whereabouts is :home(_) }
}

// The choice has been carried out and reported, in the turn's list and in the chronicle.
pub spec fn is_arranged(before: Game, choice: Choice, after: Game) -> Bool {
  entry = after.valley.chronicle.last() else return false
  is_carried_out(before.valley.family, choice, after.valley.family)
    and is_reported(before.valley.family, choice, after.valley.family, entry.text)
    and entry.year == before.valley.family.year
    and after.valley.chronicle == before.valley.chronicle + [entry]
    and after.arranged == before.arranged + [entry.text]
    and after.spent == before.spent + Int(choice is not :give_away(_))
    and after.news == before.news
    and after.stage == :choosing
}

// Left to themselves, people give no talks, make nothing and take up no trade. Children only pick
// up the songs and keepsakes that there are.
pub spec fn arranges_nothing(before: Family, after: Family) -> Bool {
  continues(before, after)
    and keeps_households(before, after)
    and (every id, was in before.people { after.people[id].trade == was.trade })
    and (every id in before.people.size..after.people.size {
      after.people[id].parent is none or after.people[id].trade is none
    })
    and every id in before.links.size..after.links.size {
      link = after.links[id]
      link.form is :memory | :song
        and link.source is some(source)
        and after.links[source].form != :memory
        and 5 <= link.year - after.people[link.person].born <= 17
    }
}

// Each new link was made in a house that held both its learner and its teller or keepsake. This
// goes by where people lived, so it holds whichever code made the link, and whatever that wrote in
// it.
pub spec fn teaches_within_households(before: Family, after: Family) -> Bool {
  every id in before.links.size..after.links.size {
    link = after.links[id]
    link.source is some(source)
      and (link.year == after.year or link.year == before.year + 5)
      and was_there(before, link.person, link, after)
      and if after.links[source].form is :sampler | :brass {
        hung_there(before, source, link, after)
      } else {
        was_there(before, after.links[source].person, link, after)
      }
  }
}

// They lived in the link's house at the start, and still do unless years have passed since. Someone
// who joined the family meanwhile lives there at the end.
spec fn was_there(before: Family, person: Int, link: Link, after: Family) -> Bool {
  is_there = after.people.get(person)?.whereabouts == :home(link.house)
  was = before.people.get(person) else return is_there
  was.whereabouts == :home(link.house) and (is_there or link.year < after.year)
}

// The keepsake hung in the link's house at the start, and still does unless years have passed
// since.
spec fn hung_there(before: Family, keepsake: Int, link: Link, after: Family) -> Bool {
  was = before.links.get(keepsake) else return false
  hangs_in(was, link.house)
    and (hangs_in(after.links[keepsake], link.house) or link.year < after.year)
}
