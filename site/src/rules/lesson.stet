// The lesson at a return, in which the children get the agreed words of one instruction by heart.
import ./choices { listening_age, refusal }
import ./family { Family }
import ./gathering { Verdict }
import ./links { Link }
import ./lookups { knowledge }
import ./people { Person }
import ./promises/teaching { is_first_teller, is_lesson_on, is_pupil, misses_words }

// One child's part in a lesson. `source` is the id of the teller's link.
pub data Talk { source: Int, child: Int }

// Who would learn the agreed words, and from whom.
pub fn talks_on(family: Family, verdict: Verdict) -> List<Talk> {
  proved require every voice in verdict.voices { family.links.get(voice.id) == voice }

  claim is_lesson_on(family, verdict, result)

  family.people.filter_map(child => Talk {
    source: try teller_for(family, verdict, child)?.id,
    child: child.id,
  })
}

// Each child's lesson has to be allowed as a talk, so the teller is always from their own house.
fn teller_for(family: Family, verdict: Verdict, child: Person) -> Link? {
  proved require every voice in verdict.voices { family.links.get(voice.id) == voice }

  claim (result is not none) == is_pupil(family, verdict, child)
  claim if result is some(voice) { is_first_teller(family, verdict, voice.id, child) }

  if not child.is_child(family.year) { return none }
  verdict.voices
    .filter(it => it.wording == verdict.agreed and refusal(family, :learn(it.id, child.id)) is none)
    .min_by(it => family.people[it.person].born)
}

// The children in the valley who are old enough for a lesson, and lack some of the agreed words.
pub fn lacking_words(family: Family, verdicts: [Verdict]) -> List<Person> {
  claim result == family.people.filter(it => misses_words(family, verdicts, it))

  family.people.filter(
    child => child.house() is not none
      and child.is_child(family.year)
      and child.age(family.year) >= listening_age
      and verdicts.any(verdict => lacks(family, child, verdict))
  )
}

fn lacks(family: Family, child: Person, verdict: Verdict) -> Bool {
  agreed = verdict.agreed else return false
  knowledge(family, child.id, verdict.instruction)?.wording != agreed
}
