// Where pawned brass waits until it's redeemed or sold.
import ./family { Family }
import ./gathering { last_year }
import ./links { Link }

pub const pawn_years = 30

pub fn in_pawn(family: Family) -> List<Link> { family.links.filter(link => link.is_in_pawn()) }

// The last year with choices in which a piece that's in pawn can be redeemed.
pub fn last_decade(piece: Link) -> Int {
  min(piece.stay().year + pawn_years, last_year - 1) / 10 * 10
}

// This is done as a year ends, since a piece can still be redeemed in the year of its sale.
pub fn sell_unredeemed(edit family: Family) {
  for id in 0..family.links.size {
    piece = family.links[id]
    if piece.is_in_pawn() and family.year - piece.stay().year >= pawn_years {
      family.lose(id, :sold)
    }
  }
}
