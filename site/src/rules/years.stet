// The passing of the years, which is all that happens to a family when nobody is choosing.
import random
import ./family { continues, first_year }
import ./gathering { orbit_years }
import ./lives { call_home, live_on, nobody_moves_in }
import ./omens { Omen }
import ./pawnshop { sell_unredeemed }
import ./promises/kin { has_settled_parents }
import ./promises/pawning { keeps_pawn_terms, only_pawns }
import ./promises/playing { arranges_nothing, teaches_within_households }
import ./valley { Valley }
import ./wear { wear_on }

pub fn pass_five_years(edit valley: Valley, omen: Omen) {
  claim valley.family.year == old valley.family.year + 5
  claim valley.seed == old valley.seed and continues(old valley.family, valley.family)
  claim arranges_nothing(old valley.family, valley.family)
  claim if has_settled_parents(old valley.family) { has_settled_parents(valley.family) }
  claim teaches_within_households(old valley.family, valley.family)

  // These carry that rule over both halves of a decade. Nobody changes house between them, and
  // nobody learns anything in the half in which they join the family.
  claim is_comet_year(valley.family.year) or nobody_moves_in(old valley.family, valley.family)
  claim every link in valley.family.links { link.person < old valley.family.people.size }

  claim only_pawns(old valley.family, valley.family)
  spec was_on_time = old valley.family.year % 5 == 0 and keeps_pawn_terms(old valley.family)
  claim if was_on_time { keeps_pawn_terms(valley.family) }

  var rng = random.stream(valley.seed, valley.family.year)
  sell_unredeemed(edit valley.family)
  valley.family.grow_older(5)
  live_on(edit valley, omen, edit rng)
  wear_on(edit valley, omen, edit rng)
  prove every link in valley.family.links { link.person < old valley.family.people.size }
  prove teaches_within_households(old valley.family, valley.family)
  if is_comet_year(valley.family.year) { call_home(edit valley, edit rng) }
}

pub fn is_comet_year(year: Int) -> Bool { (year - first_year) % orbit_years == 0 }
