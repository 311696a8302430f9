// What's claimed of pawning as the years pass.
import ../family { Family }
import ../links { Link }

// Brass stays in pawn to the end of its thirtieth year there, and is sold neither sooner nor later.
pub spec fn keeps_pawn_terms(family: Family) -> Bool {
  every link in family.links {
    if link.stay().place == :pawnshop {
      due = link.stay().year + 30
      due % 5 == 0
        and if link.ending is some(sale) {
          sale.year == due < family.year
        } else {
          family.year <= due
        }
    }
  }
}

// The years carry nothing, redeem nothing and give nothing away. All that they can do to a
// keepsake's place is to take it from its shelf to the pawnshop.
pub spec fn only_pawns(before: Family, after: Family) -> Bool {
  before.links.size <= after.links.size and every id, now in after.links {
    if id < before.links.size {
      was = before.links[id]
      (now.travels == was.travels or is_pawned(was, now, before.year, after.year))
        and (now.ending == was.ending or now.ending?.loss != :given_away)
    } else {
      now.travels.is_empty()
    }
  }
}

spec fn is_pawned(was: Link, now: Link, from: Int, to: Int) -> Bool {
  was.stay().place != :pawnshop
    and now.stay().place == :pawnshop
    and now.travels.size == was.travels.size + 1
    and from <= now.stay().year <= to
}
