// When the lesson at a return is offered, who learns in it from whom, and what it changes.
import ../family { Family, ended, is_in_mind }
import ../game { Game }
import ../gathering { Verdict, gather }
import ../instructions { Instruction }
import ../lesson { Talk }
import ../links { Link }
import ../people { Person }
import ../valley { Valley }
import ./choosing { may_learn, says_the_same, tells_of_learning }

// A return has one lesson at most, and none in which nobody would learn.
pub spec fn is_on_offer(game: Game, instruction: Instruction) -> Bool {
  family = game.valley.family
  game.stage == :gathering
    and game.lesson.is_empty()
    and has_a_pupil(family, verdict_on(family, instruction))
}

pub spec fn verdict_on(family: Family, instruction: Instruction) -> Verdict {
  gather(family).verdicts[Int(instruction)]
}

// The children have been taught, the chronicle says so, and no choice has been used.
pub spec fn has_had_lesson(before: Game, instruction: Instruction, after: Game) -> Bool {
  family = before.valley.family
  not after.lesson.is_empty()
    and is_lesson_on(family, verdict_on(family, instruction), after.lesson)
    and is_taught(family, after.lesson, after.valley.family)
    and is_chronicled(before.valley, after.lesson, after.valley)
    and after.spent == before.spent
    and after.arranged == before.arranged
    and after.news == before.news
    and after.stage == :gathering
}

// A lesson touches just the instruction that was picked. It takes nothing from a grown-up or a
// shelf, and a child who loses some words has been given others.
pub spec fn only_corrects_children(
  before: Family,
  instruction: Instruction,
  after: Family,
) -> Bool {
  before.links.size <= after.links.size and every id, now in after.links {
    if before.links.get(id) != now {
      now.instruction == instruction
        and now.form is :memory | :song
        and after.year - after.people[now.person].born < 18
        and any kept in after.links {
          is_in_mind(kept, now.person) and kept.instruction == instruction
        }
    }
  }
}

pub spec fn is_chronicled(before: Valley, talks: [Talk], after: Valley) -> Bool {
  after.chronicle.size == before.chronicle.size + talks.size
    and after.chronicle.starts_with(before.chronicle)
    and every i, talk in talks {
      entry = after.chronicle[before.chronicle.size + i]
      entry.year == before.family.year
        and tells_of_learning(before.family, talk.source, talk.child, entry.text)
    }
}

// Whether this voice at a gathering could teach this person in its lesson.
pub spec fn may_teach(family: Family, verdict: Verdict, voice: Link, child: Person) -> Bool {
  family.links.get(voice.id) == voice
    and verdict.agreed == voice.wording
    and family.year - child.born <= 17
    and may_learn(family, voice.id, child.id)
}

pub spec fn is_pupil(family: Family, verdict: Verdict, child: Person) -> Bool {
  any voice in verdict.voices { may_teach(family, verdict, voice, child) }
}

pub spec fn has_a_pupil(family: Family, verdict: Verdict) -> Bool {
  any child in family.people { is_pupil(family, verdict, child) }
}

// Whether this is a child of 5 to 17 in the valley, who doesn't have some words that were agreed.
pub spec fn misses_words(family: Family, verdicts: [Verdict], child: Person) -> Bool {
  child.whereabouts is :home(_)
    and 5 <= family.year - child.born <= 17
    and any verdict in verdicts {
      verdict.agreed is some(words) and not any link in family.links {
        is_in_mind(link, child.id)
          and link.instruction == verdict.instruction
          and link.wording == words
      }
    }
}

// Whether `talks` has each child who could be taught just once, and nobody else.
pub spec fn is_lesson_on(family: Family, verdict: Verdict, talks: [Talk]) -> Bool {
  (every child in family.people {
    if is_pupil(family, verdict, child) {
      any talk in talks { talk.child == child.id }
    }
  })
    and (every i, talk in talks {
      every j in 0..i { talks[j].child < talk.child }
    })
    and every talk in talks {
      family.people.get(talk.child) is some(child)
        and is_first_teller(family, verdict, talk.source, child)
    }
}

// Of those who could teach a child, it's the eldest, and of two the same age, the first to be
// named.
pub spec fn is_first_teller(family: Family, verdict: Verdict, source: Int, child: Person) -> Bool {
  any i, voice in verdict.voices {
    voice.id == source
      and may_teach(family, verdict, voice, child)
      and every j, rival in verdict.voices {
        if may_teach(family, verdict, rival, child) {
          (born, rival_born) = (family.people[voice.person].born, family.people[rival.person].born)
          born < rival_born or (born == rival_born and i <= j)
        }
      }
  }
}

// Whether each of these children now has their teller's words as a memory, in place of any others
// for that instruction, and nothing else has changed.
pub spec fn is_taught(before: Family, talks: [Talk], after: Family) -> Bool {
  after.people == before.people
    and after.year == before.year
    and after.links.size == before.links.size + talks.size
    and (every i, talk in talks {
      is_got_by_heart(before, talk, after.links[before.links.size + i])
    })
    and every id, was in before.links {
      is_replaced = any talk in talks {
        is_in_mind(was, talk.child)
          and before.links.get(talk.source)?.instruction == was.instruction
      }

      after.links[id] == if is_replaced { ended(was, before.year, :replaced) } else { was }
    }
}

spec fn is_got_by_heart(before: Family, talk: Talk, link: Link) -> Bool {
  from = before.links.get(talk.source) else return false
  link.source == talk.source
    and link.person == talk.child
    and says_the_same(link, from)
    and link.form == :memory
    and link.ending is none
    and link.travels.is_empty()
    and link.year == before.year
    and before.people.get(talk.child)?.whereabouts == :home(link.house)
}
