// A link is one carrier's hold on one instruction. Each names the link that it came from, so
// together they form chains that reach back to the founder.
import ./instructions { Instruction, Wording }
import ./people { House }

pub const founder = 0

pub table Form | is_keepsake: Bool {
  memory       | false
  song         | false
  sampler      | true
  brass        | true
}

pub type Loss = died | forgotten | replaced | burned | rotted | pawned
pub data Ending { year: Int, loss: Loss }

pub data Link {
  key id: Int,
  instruction: Instruction,
  wording: Wording,
  form: Form,
  // Whoever knows it, or for a keepsake, whoever made it.
  person: Int,
  source: Int?,
  // When and where it was handed on. A keepsake stays in that house for good.
  year: Int,
  house: House,
  ending: Ending? = none,
}

pub fn Link.survives(self) -> Bool { @ending is none }

// Whether it's in someone's head today, which a keepsake on a shelf is not.
pub fn Link.is_known(self) -> Bool {
  claim result == (@ending is none and @form is :memory | :song)

  @survives() and not @form.is_keepsake
}

// Each form has its own ways of being lost.
pub spec fn can_be_lost(form: Form, loss: Loss) -> Bool {
  match form {
    :memory | :song => loss is :died | :forgotten | :replaced
    :sampler => loss is :burned | :rotted
    :brass => loss == :pawned
  }
}

// Whether a link has an honest origin among the links that came before it.
pub spec fn is_founded(link: Link, links: [Link]) -> Bool {
  from = link.source
    else return link.person == founder and link.form == :memory and link.wording == :original

  0 <= from < link.id
    and from < links.size
    and links[from].instruction == link.instruction
    and (link.wording != :original or links[from].wording == :original)
}
