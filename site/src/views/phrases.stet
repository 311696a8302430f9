// Phrases that the views use for people and links.
import ../rules/links { Link, founder }
import ../rules/people { Person }
import ../rules/valley { Valley }

// How someone is related to the founder, or whom they married if they aren't.
pub fn kinship(valley: Valley, person: Person) -> Text {
  if person.id == founder { return "The founder" }
  is_female = person.sex == :female
  if person.parent is none and person.spouse is some(spouse) {
    return "{valley.name(spouse)}’s {if is_female { "wife" } else { "husband" }}"
  }

  var generations = 0, ancestor = person.parent
  while ancestor is some(id) {
    generations += 1
    ancestor = valley.family.people[id].parent
  }

  prefix = match generations {
    1 => ""
    2..=4 => "{"great-".repeat(generations - 2)}grand"
    else => "{generations - 2}× great-grand"
  }

  "{valley.name(founder)}’s {prefix}{if is_female { "daughter" } else { "son" }}"
}

// What a token stands for, as in "the Dial as a song (wrong)".
pub fn holding(link: Link) -> Text {
  sung = if link.form == :song { " as a song" } else { "" }
  "the {link.instruction.title}{sung}{wrong_mark(link)}"
}

// What a keepsake is, as in "Ada’s brass of the Dial (wrong)".
pub fn keepsake_label(valley: Valley, link: Link) -> Text {
  "{valley.keepsake(link.id)}{wrong_mark(link)}"
}

// What follows a link's name, if its words aren't the founder's.
pub fn wrong_mark(link: Link) -> Text {
  if link.wording == :original { "" } else { " (wrong)" }
}

// Where a link came from, as in "from Ada, 1770".
pub fn origin(valley: Valley, link: Link) -> Text {
  source = valley.family.links[link.source else return "her own words"]
  if link.form.is_keepsake { return "made in {link.year}" }
  if source.person == link.person and not source.form.is_keepsake {
    return "set to music in {link.year}"
  }

  "from {valley.carrier(source)}, {link.year}"
}
