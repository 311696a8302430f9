// A family, together with the record of what has happened to it.
import ./family { Family, continues }
import ./links { Link }
import ./promises/choosing { name_of_keepsake }

pub type Topic = birth | wedding | journey | death | learning | mishap
pub data Entry { year: Int, topic: Topic, text: Text }

pub data Valley { seed: Int, family: Family, chronicle: List<Entry> = [] }

// Whether `after` is the same story in the same year, with nothing taken back.
pub spec fn goes_on(before: Valley, after: Valley) -> Bool {
  after.seed == before.seed
    and after.family.year == before.family.year
    and continues(before.family, after.family)
}

pub fn Valley.note(edit self, topic: Topic, text: Str) {
  @chronicle.push(Entry { year: @family.year, topic, text })
}

pub fn Valley.name(self, person: Int) -> Text { @family.people[person].name }

// Whoever or whatever holds a link, as in "Agnes" or "Agnes’s sampler".
pub fn Valley.carrier(self, link: Link) -> Text {
  if link.form.is_keepsake { "{@name(link.person)}’s {link.form.name}" } else { @name(link.person) }
}

// A keepsake's full name, as in "Agnes’s sampler of the Dial".
pub fn Valley.keepsake(self, id: Int) -> Text {
  require 0 <= id < @family.links.size

  claim result == name_of_keepsake(@family, id)

  link = @family.links[id]
  "{@name(link.person)}’s {link.form.name} of the {link.instruction.title}"
}

pub fn Valley.key_word(self, link: Link) -> Text { link.instruction.key_word(link.wording, @seed) }

pub fn Valley.sentence(self, link: Link) -> Text { link.instruction.sentence(link.wording, @seed) }
