// When the comet returns, everyone in the valley gathers and pools what they know.
import ./family { Family, first_year }
import ./instructions { Instruction, Wording }
import ./links { Link }
import ./lookups { known_in_valley, residents }
import ./people { Person }

pub const orbit_years = 75
pub const return_count = 4
pub const last_year = first_year + return_count * orbit_years

// What was said about one instruction, and the words that the family settled on.
pub data Verdict { key instruction: Instruction, voices: List<Link>, agreed: Wording? }

pub data Gathering { key year: Int, guests: List<Person>, verdicts: List<Verdict> }

fn votes(voices: [Link], wording: Wording) -> Int {
  claim result == voices.filter(voice => voice.wording == wording).size

  voices.count(voice => voice.wording == wording)
}

// The link by which someone came by the words that they now have. Setting them to music makes a new
// link, but isn't learning them afresh. Of two people, the one with the lower id here learned
// first.
fn first_learned(family: Family, id: Int) -> Int {
  require 0 <= id < family.links.size

  spec now = family.links[id]
  claim terminates
  claim 0 <= result <= id
  claim family.links[result].person == now.person and family.links[result].wording == now.wording
  claim not was_known_already(family, family.links[result])
  claim if not was_known_already(family, now) { result == id }
  decreases id

  link = family.links[id]
  source = family.links[link.source else return id]
  is_own = source.person == link.person and not source.form.is_keepsake
  if is_own and source.wording == link.wording { first_learned(family, source.id) } else { id }
}

// Whether someone had this link from their own head, word for word.
spec fn was_known_already(family: Family, link: Link) -> Bool {
  any earlier in family.links {
    link.source == earlier.id
      and earlier.form is :memory | :song
      and (earlier.person, earlier.wording) == (link.person, link.wording)
  }
}

pub proof fn making_a_song_costs_no_seniority(family: Family, id: Int) {
  require 0 <= id < family.links.size and was_known_already(family, family.links[id])

  claim family.links[id].source is some(memory)
    and first_learned(family, id) == first_learned(family, memory)
}

// The family can't tell right words from wrong ones, so it goes with the most voices.
fn settle(family: Family, voices: [Link]) -> Wording? {
  proved require every voice in voices { 0 <= voice.id < family.links.size }
  claim (result is none) == voices.is_empty()
  claim if result is some(agreed) {
    voices.any(voice => voice.wording == agreed)
      and every voice in voices { votes(voices, voice.wording) <= votes(voices, agreed) }
  }

  // A tie goes to whoever has known their version longest.
  claim if result is some(agreed) {
    any senior in voices {
      senior.wording == agreed and every rival in voices {
        if votes(voices, rival.wording) == votes(voices, agreed) {
          first_learned(family, senior.id) <= first_learned(family, rival.id)
        }
      }
    }
  }

  voices.max_by(voice => (votes(voices, voice.wording), -first_learned(family, voice.id)))?.wording
}

// Whether this link is in the head of someone who is in the valley today.
spec fn is_present(family: Family, link: Link) -> Bool {
  link.ending is none
    and link.form is :memory | :song
    and family.people[link.person].whereabouts is :home(_)
}

fn pool(family: Family, instruction: Instruction) -> Verdict {
  claim result.instruction == instruction
  claim result.voices
    == family.links.filter(link => link.instruction == instruction and is_present(family, link))
  claim result.agreed == settle(family, result.voices)

  voices = known_in_valley(family, instruction)
  Verdict { instruction, voices, agreed: settle(family, voices) }
}

pub fn gather(family: Family) -> Gathering {
  claim result.year == family.year
  claim result.guests == family.people.filter(person => person.whereabouts is :home(_))
  claim result.verdicts == Instruction.all.map(instruction => pool(family, instruction))

  Gathering {
    year: family.year,
    guests: residents(family),
    verdicts: Instruction.all.map(instruction => pool(family, instruction)),
  }
}

pub fn Verdict.is_right(self) -> Bool { @agreed == :original }

// Which return this is, from 1 to 4.
pub fn Gathering.number(self) -> Int {
  claim if @year is 1835 | 1910 | 1985 | 2060 { @year == 1760 + 75 * result }

  (@year - first_year) / orbit_years
}

// The first instruction that the family has wrong or lacks, which is where a search would stop.
pub fn Gathering.stumble(self) -> Verdict? {
  @verdicts.first_where(verdict => not verdict.is_right())
}

pub fn Gathering.opens_box(self) -> Bool {
  // The family acts on the words that it settled on, whatever a minority knew.
  claim result == (@year == 2060 and every verdict in @verdicts { verdict.agreed == :original })

  @year == last_year and @stumble() is none
}

// Nothing that only the dead, the absent or an unread keepsake holds can open the box.
pub proof fn only_those_present_open_the_box(family: Family, instruction: Instruction) {
  claim if gather(family).opens_box() {
    family.year == 2060 and any link in family.links {
      link.instruction == instruction and link.wording == :original and is_present(family, link)
    }
  }

  prove if gather(family).opens_box() { pool(family, instruction).is_right() } by {
    cases instruction
  }
}

// A family that brings all five instructions, and no wrong words, is never turned away.
pub proof fn a_faithful_family_opens_the_box(family: Family) {
  require family.year == 2060
  require every link in family.links {
    if is_present(family, link) { link.wording == :original }
  }

  require every instruction: Instruction {
    any link in family.links { link.instruction == instruction and is_present(family, link) }
  }

  claim gather(family).opens_box()

  prove every instruction: Instruction { pool(family, instruction).is_right() }
}
