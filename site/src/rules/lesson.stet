// The lesson at a return, in which the children get the agreed words of one instruction by heart.
import ./choices { listening_age, refusal }
import ./family { Family }
import ./gathering { Gathering, Verdict }
import ./links { Link }
import ./people { Person }
import ./promises { is_first_teller, is_lesson_on, is_pupil }

// One child's part in a lesson. `source` is the id of the teller's link.
pub data Talk { source: Int, child: Int }

// Who would learn the agreed words, and from whom.
pub fn talks_on(family: Family, verdict: Verdict) -> List<Talk> {
  proved require every voice in verdict.voices { family.links.get(voice.id) == voice }

  claim is_lesson_on(family, verdict, result)

  family.people.filter_map(child => Talk {
    source: try teller_for(family, verdict, child)?.id,
    child: child.id,
  })
}

// Each child's lesson has to be allowed as a talk, so the teller is always from their own house.
fn teller_for(family: Family, verdict: Verdict, child: Person) -> Link? {
  proved require every voice in verdict.voices { family.links.get(voice.id) == voice }

  claim (result is not none) == is_pupil(family, verdict, child)
  claim if result is some(voice) { is_first_teller(family, verdict, voice.id, child) }

  if not child.is_child(family.year) { return none }
  verdict.voices
    .filter(it => it.wording == verdict.agreed and refusal(family, :learn(it.id, child.id)) is none)
    .min_by(it => family.people[it.person].born)
}

// The children at a gathering who are old enough for a lesson, and lack some words that it agreed.
pub fn lacking_words(gathering: Gathering) -> List<Person> {
  gathering.guests.filter(
    guest => guest.is_child(gathering.year)
      and guest.age(gathering.year) >= listening_age
      and gathering.verdicts.any(verdict => lacks(verdict, guest))
  )
}

fn lacks(verdict: Verdict, guest: Person) -> Bool {
  agreed = verdict.agreed else return false
  not verdict.voices.any(voice => voice.person == guest.id and voice.wording == agreed)
}
