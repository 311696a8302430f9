// The lesson at a return, in which the children get the agreed words of one instruction by heart.
import ./choices { listening_age, refusal }
import ./family { Family }
import ./gathering { Verdict }
import ./links { Link }
import ./lookups { knowledge }
import ./people { Person }
import ./promises/choosing { may_learn, says_the_same }
import ./promises/teaching {
  is_chronicled, is_first_teller, is_lesson_on, is_pupil, is_taught, misses_words,
}
import ./reports { report_learning }
import ./valley { Valley, goes_on }

// One child's part in a lesson. `source` is the id of the teller's link.
pub data Talk { source: Int, child: Int }

// Who would learn the agreed words, and from whom.
pub fn talks_on(family: Family, verdict: Verdict) -> List<Talk> {
  proved require every voice in verdict.voices { family.links.get(voice.id) == voice }

  claim is_lesson_on(family, verdict, result)

  family.people.filter_map(child => Talk {
    source: try teller_for(family, verdict, child)?.id,
    child: child.id,
  })
}

// Each child's lesson has to be allowed as a talk, so the teller is always from their own house.
fn teller_for(family: Family, verdict: Verdict, child: Person) -> Link? {
  proved require every voice in verdict.voices { family.links.get(voice.id) == voice }

  claim (result is not none) == is_pupil(family, verdict, child)
  claim if result is some(voice) { is_first_teller(family, verdict, voice.id, child) }

  if not child.is_child(family.year) { return none }
  verdict.voices
    .filter(it => it.wording == verdict.agreed and refusal(family, :learn(it.id, child.id)) is none)
    .min_by(it => family.people[it.person].born)
}

// Each child gets their teller's words, and the chronicle has each of those as a talk.
pub fn give_lesson(edit valley: Valley, talks: [Talk]) {
  proved require every talk in talks { may_learn(valley.family, talk.source, talk.child) }

  // Every teller has the same words, so none of them is a pupil too.
  proved require every i, talk in talks {
    every earlier in talks[..i] {
      earlier.child != talk.child
        and says_the_same(valley.family.links[earlier.source], valley.family.links[talk.source])
    }
  }

  claim goes_on(old valley, valley) and is_taught(old valley.family, talks, valley.family)
  claim is_chronicled(old valley, talks, valley)

  for done, talk in talks {
    invariant goes_on(old valley, valley)
      and is_taught(old valley.family, talks[..done], valley.family)
    invariant is_chronicled(old valley, talks[..done], valley)

    valley.family.hand_on(talk.source, talk.child, :memory)
    valley.note(:learning, report_learning(valley, talk.source, talk.child))
  }
}

// The children in the valley who are old enough for a lesson, and lack some of the agreed words.
pub fn lacking_words(family: Family, verdicts: [Verdict]) -> List<Person> {
  claim result == family.people.filter(it => misses_words(family, verdicts, it))

  family.people.filter(
    child => child.house() is not none
      and child.is_child(family.year)
      and child.age(family.year) >= listening_age
      and verdicts.any(verdict => lacks(family, child, verdict))
  )
}

fn lacks(family: Family, child: Person, verdict: Verdict) -> Bool {
  agreed = verdict.agreed else return false
  knowledge(family, child.id, verdict.instruction)?.wording != agreed
}
