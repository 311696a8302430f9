import ./choices { carry_out, refusal }
import ./game { replay }
import ./links { Ending, Stay }
import ./lookups { chain, keepsakes, residents }
import ./people { House }
import ./samples { ada, brass_in_pawn, brass_in_pawn_until, cora, landmark, small_family }

// Ada's brass of the Landmark (link 5) has just been pawned.
fn pawned_in(year: Int) -> Family {
  var family = small_family()
  family.train(ada, :smith)
  family.hand_on(landmark, ada, :brass)
  family.grow_older(year - 1760)
  family.take_to(5, :pawnshop)
  family
}

test "brass in pawn can't be studied or carried, and leaves its room on the shelf" {
  family = pawned_in(1765)
  expect refusal(family, :learn(5, cora)) == :gone and refusal(family, :make(5)) == :gone
  expect refusal(family, :carry([5], :inn)) == :not_on_shelf
  expect keepsakes(family, :farm) == [] and refusal(family, :make(landmark)) is none
}

fn last_decade_if_pawned_in(year: Int) -> Int { last_decade(pawned_in(year).links[5]) }

test last_decade_if_pawned_in {
  1820 => 1850
  1825 => 1850
  1830 => 1860
  2015 => 2040
  2020 => 2050
  2030 => 2050
  2050 => 2050
}

test "a keepsake is sold as its thirtieth year in pawn ends" {
  var family = pawned_in(1765)
  family.grow_older(25)
  sell_unredeemed(edit family)
  expect in_pawn(family).size == 1
  family.grow_older(5)
  sell_unredeemed(edit family)
  expect in_pawn(family) == [] and family.links[5].ending == Ending { year: 1795, loss: :sold }
}

test "brass in pawn has no voice at a gathering, and its sale makes no news" {
  var game = replay(36, brass_in_pawn)
  expect game.valley.family.links[6].travels == [Stay { year: 1820, place: :pawnshop }]
  expect game.news.any(it => it.text == "Ezra’s brass of the Landmark was pawned.")
  expect game.play(:wait) and game.play(:wait) and game.year() == 1835
  expect game.gatherings[0].verdicts[0].voices == []
  expect game.play(:go_on) and game.play(:wait) and game.year() == 1850
  expect in_pawn(game.valley.family).map(it => it.id) == [6]
  expect game.play(:wait) and in_pawn(game.valley.family) == []
  expect game.valley.family.links[6].ending == Ending { year: 1850, loss: :sold }
  expect not game.valley.chronicle.any(it => it.year > 1820 and it.text.contains("brass"))
}

test "one choice redeems a keepsake, which is the same brass and teaches in its new house" {
  var game = replay(36, brass_in_pawn)
  edmund =
    residents(game.valley.family).first_where(it => it.name == "Edmund")?.id else panic("he's 11")
  expect refusal(game.valley.family, :redeem(6, :mill)) == :no_grown_up
  expect game.play(:choose(:redeem(6, :farm))) and game.play(:choose(:learn(6, edmund)))
  expect game.arranged[0]
    == "Ezra’s brass of the Landmark was redeemed from the pawnshop to the Farm."
  family = game.valley.family
  expect game.choices_left() == 2 and in_pawn(family) == []
  expect chain(family, family.links.size - 1).map(it => game.valley.carrier(it))
    == ["Tabitha", "Ezra", "Ezra’s brass", "Edmund"]
}

test "a keepsake is redeemed on the same terms as it's carried, and only from pawn" {
  var family = pawned_in(1765)
  family.hand_on(landmark, ada, :brass)
  expect refusal(family, :redeem(5, :farm)) == :one_like_it
  family.take_to(6, :shelf(:inn))
  for source in 1..4 { family.hand_on(source, ada, :brass) }
  expect refusal(family, :redeem(5, :farm)) == :shelf_full
  expect refusal(family, :redeem(each(-1, 0, 6, 99), :inn)) == :not_in_pawn
}

test "a keepsake can be redeemed in the year of its sale, and never after" {
  var game = replay(36, brass_in_pawn_until(1850))
  expect game.year() == 1850
    and House.all.any(it => refusal(game.valley.family, :redeem(6, it)) is none)
  expect game.play(:wait)
  expect House.all.all(it => refusal(game.valley.family, :redeem(6, it)) == :not_in_pawn)
}

test "being pawned again starts a keepsake's time afresh" {
  var family = pawned_in(1765)
  family.grow_older(25)
  carry_out(edit family, 0, :redeem(5, :inn))
  family.grow_older(5)
  family.take_to(5, :pawnshop)
  family.grow_older(25)
  sell_unredeemed(edit family)
  expect in_pawn(family).map(last_decade) == [1820]
}
