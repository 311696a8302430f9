// How well an instruction is faring, as the player sees it. The family can't see this much, since
// it doesn't know which words are the right ones.
import ./family { Family }
import ./instructions { Instruction }
import ./links { Link }
import ./lookups { known_in_valley, true_copies }

// Each of the first four has the right words, and the mistaken are those in the valley who don't.
pub data Standing { knowers: List<Link>, keepsakes: Int, pawned: Int, away: Int, mistaken: Int }

pub fn standing_of(family: Family, instruction: Instruction) -> Standing {
  copies = true_copies(family, instruction)
  heard = known_in_valley(family, instruction)

  Standing {
    knowers: heard.filter(link => link.wording == :original),
    keepsakes: copies.count(link => link.shelf() is not none),
    pawned: copies.count(link => link.is_in_pawn()),
    away: copies.count(link => link.is_known() and family.house_of(link) is none),
    mistaken: heard.count(link => link.wording != :original),
  }
}

pub fn Standing.is_lost(self) -> Bool {
  @knowers.is_empty() and @keepsakes == 0 and @pawned == 0 and @away == 0
}

// One death, or one more wrong voice, could keep it from a gathering.
pub fn Standing.is_in_danger(self) -> Bool { @knowers.size <= @mistaken + 1 }
