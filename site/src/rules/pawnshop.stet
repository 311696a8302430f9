// Where pawned brass waits until it's redeemed or sold.
import ./family { Family, ended }
import ./gathering { last_year }
import ./links { Link }

pub const pawn_years = 30

pub fn in_pawn(family: Family) -> List<Link> { family.links.filter(link => link.is_in_pawn()) }

// The last year with choices in which a keepsake in pawn can be redeemed.
pub fn last_decade(keepsake: Link) -> Int {
  min(keepsake.stay().year + pawn_years, last_year - 1) / 10 * 10
}

// This is done as a year ends, since brass can still be redeemed in the year of its sale.
pub fn sell_unredeemed(edit family: Family) {
  claim family.people == old family.people and family.year == old family.year
  claim family.links.size == old family.links.size
  claim every id, was in old family.links { family.links[id] == sold_if_due(was, family.year) }

  for id in 0..family.links.size {
    invariant every at, was in old family.links {
      family.links[at] == if at < id { sold_if_due(was, family.year) } else { was }
    }

    keepsake = family.links[id]
    if keepsake.is_in_pawn() and family.year - keepsake.stay().year >= pawn_years {
      family.lose(id, :sold)
    }
  }
}

spec fn sold_if_due(link: Link, year: Int) -> Link {
  is_due = link.stay().place == :pawnshop and year >= link.stay().year + 30
  if is_due { ended(link, year, :sold) } else { link }
}
