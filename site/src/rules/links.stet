// A link is one carrier's hold on one instruction. Each names the link that it came from, so
// together they form chains that reach back to the founder.
import ./instructions { Instruction, Wording }
import ./people { House }

pub const founder = 0

pub table Form | is_keepsake: Bool {
  memory       | false
  song         | false
  sampler      | true
  brass        | true
}

pub type Loss = died | forgotten | replaced | burned | rotted | sold | given_away
pub data Ending { year: Int, loss: Loss }

// Where a keepsake is kept, and the year in which it was taken there.
pub type Place = shelf(House) | pawnshop
pub data Stay { year: Int, place: Place }

pub data Link {
  key id: Int,
  instruction: Instruction,
  wording: Wording,
  form: Form,
  // Whoever knows it, or for a keepsake, whoever made it.
  person: Int,
  source: Int?,
  // When and where it was handed on, or for a keepsake, made.
  year: Int,
  house: House,
  // Everywhere that a keepsake has been taken since, oldest first.
  travels: List<Stay> = [],
  ending: Ending? = none,
}

// Brass that's in pawn survives, though nobody can see it.
pub fn Link.survives(self) -> Bool { @ending is none }

// A keepsake starts on the shelf of the house in which it was made.
pub fn Link.first_stay(self) -> Stay { Stay { year: @year, place: :shelf(@house) } }

// Where a keepsake is today, or where it was when it was lost.
pub fn Link.stay(self) -> Stay {
  claim result
    == if @travels.is_empty() {
      Stay { year: @year, place: :shelf(@house) }
    } else {
      @travels[@travels.size - 1]
    }

  @travels.last() else @first_stay()
}

// The house on whose shelf it hangs today, if it's a keepsake that does.
pub fn Link.shelf(self) -> House? {
  claim every house: House { (result == house) == hangs_in(self, house) }

  if not @survives() or not @form.is_keepsake { return none }
  if @stay().place is :shelf(house) { house } else { none }
}

pub spec fn hangs_in(link: Link, house: House) -> Bool {
  link.form is :sampler | :brass and link.ending is none and link.stay().place == :shelf(house)
}

pub fn Link.is_in_pawn(self) -> Bool {
  claim result == (@ending is none and @stay().place == :pawnshop)

  @survives() and @stay().place == :pawnshop
}

// Whether it's in someone's head today, which a keepsake on a shelf is not.
pub fn Link.is_known(self) -> Bool {
  claim result == (@ending is none and @form is :memory | :song)

  @survives() and not @form.is_keepsake
}

// Each form has its own ways of being lost.
pub spec fn can_be_lost(form: Form, loss: Loss) -> Bool {
  match form {
    :memory | :song => loss is :died | :forgotten | :replaced
    :sampler => loss is :burned | :rotted | :given_away
    :brass => loss is :sold | :given_away
  }
}

// Whether a link has an honest origin among the links that came before it.
pub spec fn is_founded(link: Link, links: [Link]) -> Bool {
  from = link.source
    else return link.person == founder and link.form == :memory and link.wording == :original

  0 <= from < link.id
    and from < links.size
    and links[from].instruction == link.instruction
    and (link.wording != :original or links[from].wording == :original)
}
