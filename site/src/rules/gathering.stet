// When the comet returns, everyone in the valley gathers and pools what they know.
import ./family { Family, first_year }
import ./instructions { Instruction, Wording }
import ./links { Link }
import ./lookups { residents }
import ./people { Person }

pub const orbit_years = 75
pub const return_count = 4
pub const last_year = first_year + return_count * orbit_years

// What was said about one instruction, and the words that the family settled on.
pub data Verdict { key instruction: Instruction, voices: List<Link>, agreed: Wording? }

pub data Gathering { key year: Int, guests: List<Person>, verdicts: List<Verdict> }

fn votes(voices: [Link], wording: Wording) -> Int {
  voices.count(voice => voice.wording == wording)
}

// The family can't tell right words from wrong ones, so it goes with the most voices. A tie goes
// to the first of them, which is whoever has known their version longest.
fn settle(voices: [Link]) -> Wording? {
  claim (result is none) == voices.is_empty()
  claim if result is some(agreed) {
    voices.any(voice => voice.wording == agreed)
      and every voice in voices { votes(voices, voice.wording) <= votes(voices, agreed) }
  }

  voices.max_by(voice => votes(voices, voice.wording))?.wording
}

// Whether this link is in the head of someone who is in the valley today.
spec fn is_present(family: Family, link: Link) -> Bool {
  link.ending is none
    and link.form is :memory | :song
    and family.people[link.person].whereabouts is :home(_)
}

fn pool(family: Family, instruction: Instruction) -> Verdict {
  claim result.instruction == instruction
  claim result.voices
    == family.links.filter(link => link.instruction == instruction and is_present(family, link))
  claim result.agreed == settle(result.voices)

  voices = family.links.filter(
    link => link.instruction == instruction
      and link.is_known()
      and family.house_of(link) is not none
  )
  Verdict { instruction, voices, agreed: settle(voices) }
}

pub fn gather(family: Family) -> Gathering {
  claim result.guests == family.people.filter(person => person.whereabouts is :home(_))
  claim result.verdicts == Instruction.all.map(instruction => pool(family, instruction))

  Gathering {
    year: family.year,
    guests: residents(family),
    verdicts: Instruction.all.map(instruction => pool(family, instruction)),
  }
}

pub fn Verdict.is_right(self) -> Bool { @agreed == :original }

// Which return this is, from 1 to 4.
pub fn Gathering.number(self) -> Int { (@year - first_year) / orbit_years }

// The first instruction that the family has wrong or lacks, which is where a search would stop.
pub fn Gathering.stumble(self) -> Verdict? {
  @verdicts.first_where(verdict => not verdict.is_right())
}

pub fn Gathering.opens_box(self) -> Bool { @year == last_year and @stumble() is none }

// Nothing that only the dead, the absent or an unread keepsake holds can open the box.
pub proof fn only_those_present_open_the_box(family: Family, instruction: Instruction) {
  claim if gather(family).opens_box() {
    family.year == 2060 and any link in family.links {
      link.instruction == instruction and link.wording == :original and is_present(family, link)
    }
  }
}

// A family that brings all five instructions, and no wrong words, is never turned away.
pub proof fn a_faithful_family_opens_the_box(family: Family) {
  require family.year == 2060
  require every link in family.links {
    if is_present(family, link) { link.wording == :original }
  }

  require every instruction: Instruction {
    any link in family.links { link.instruction == instruction and is_present(family, link) }
  }

  claim gather(family).opens_box()

  prove every instruction: Instruction { pool(family, instruction).is_right() }
}
