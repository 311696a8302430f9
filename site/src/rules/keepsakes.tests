// The rules for carrying keepsakes and giving them away. Redeeming is in pawnshop.tests.
import ./choices { Choice, Refusal, carry_out, refusal }
import ./game { Game, replay }
import ./links { Form }
import ./lookups { chain, keepsakes, knowledge }
import ./people { House }
import ./playthrough { idle_until }
import ./samples {
  ada, brass_in_pawn, brass_in_pawn_until, family_8, landmark, paces, small_family, someone,
}

fn arrange(edit game: Game, choices: [Choice]) {
  for choice in choices { expect game.play(:choose(choice)) }
}

fn shelf(game: Game, house: House) -> List<Int> {
  keepsakes(game.valley.family, house).map(it => it.id)
}

// Tries a choice that should be refused, and so change nothing.
fn refused(game: Game, choice: Choice) -> Refusal? {
  var tried = copy game
  expect not tried.play(:choose(choice)) and tried == game
  refusal(game.valley.family, choice)
}

test "one choice carries two samplers, which then teach in their new house alone" {
  var game = replay(8, family_8([:make(0), :make(1), :carry([5, 6], :inn)]))
  expect game.choices_left() == 1 and shelf(game, :farm) == [] and shelf(game, :inn) == [5, 6]
  expect game.arranged.last()
    == "Tabitha’s sampler of the Landmark and Tabitha’s sampler of the Paces were carried from the Farm to the Inn."
  expect refused(game, :learn(5, 4)) == :apart and refused(game, :learn(6, 4)) == :apart
  arrange(edit game, [:learn(5, 1)])
  expect chain(game.valley.family, 7).map(it => (it.id, it.house))
    == [(0, :farm), (5, :farm), (7, :inn)]
}

test "a keepsake is fetched from an empty house, but goes only where someone grown lives" {
  var game = replay(8, family_8([:make(0), :marry(2, :mill), :move_in(0, :inn)]))
  expect shelf(game, :farm) == [5] and refused(game, :carry([5], :forge)) == :no_grown_up
  house = each(House.mill, House.inn)
  arrange(edit game, [:carry([5], house)])
  expect shelf(game, house) == [5]
  expect refused(replay(8, family_8([:make(0), :apprentice(4, :forge)])), :carry([5], :forge))
    == :no_grown_up
}

test "someone is grown enough to take in a keepsake at 18" {
  var family = small_family()
  family.hand_on(paces, ada, :sampler)
  family.welcome(someone("Eve", 1743, :mill))
  expect refusal(family, :carry([5], :mill)) == :no_grown_up
  family.grow_older(1)
  expect refusal(family, :carry([5], :mill)) is none
}

test "a keepsake isn't carried to one like it" {
  game = replay(8, family_8([:make(0), :carry([5], :inn), :make(0)]))
  expect refused(game, :carry([6], :inn)) == :one_like_it and game.choices_left() == 1
}

test "another form, instruction or wording makes a keepsake unlike" {
  var family = small_family()
  family.hand_on(landmark, ada, :sampler)
  carry_out(edit family, 0, :carry([5], :inn))
  family.hand_on(landmark, ada, :sampler)
  (source, form, is_misheard) = each(
    (landmark, Form.brass, false),
    (paces, Form.sampler, false),
    (landmark, Form.sampler, true),
  )
  family.hand_on(source, ada, form, is_misheard: is_misheard)
  expect refusal(family, :carry([7], :inn)) is none
  expect refusal(family, :carry([7, 6], :inn)) == :one_like_it
}

test "a shelf needs room for them all, or none moves" {
  var game = replay(8, family_8([:make(0), :make(1), :make(2)]))
  game.play(:wait)
  expect refused(game, :carry([5], :inn)) == :not_on_shelf
  arrange(edit game, [:carry([6, 7], :inn), :make(3), :make(4)])
  [dial, knock] = shelf(game, :farm)[..] else panic("she has made two more")
  expect refused(game, :carry([dial, knock], :inn))?.reason == "the shelf is full"
  arrange(edit game, [:carry([dial], :inn)])
  expect shelf(game, :inn) == [6, 7, dial] and game.choices_left() == 0
}

test "a load is some of one shelf's keepsakes, each named once, for another house" {
  var game = replay(8, family_8([:make(0), :make(1), :carry([6], :inn)]))
  loads: List<List<Int>> = [[], [0], [5, 5], [5, 6], [6, 5], [5, 99], [-1]]
  for ids in loads { expect refused(game, :carry(ids, :inn)) == :not_on_shelf }
  expect refused(game, :carry([5], :farm)) == :hangs_here
  arrange(edit game, [:carry([6], :farm)])
  expect game.arranged.last()
    == "Tabitha’s sampler of the Paces was carried from the Inn to the Farm."
}

fn burnings(game: Game) -> List<Int> {
  game.valley.family.links
    .filter_map(it => it.ending)
    .filter(it => it.loss == :burned)
    .map(it => it.year)
}

test "samplers that are carried out of a fire's way don't burn" {
  var left = replay(3, idle_until(3, 1800, opening: [:go_on, :choose(:make(0)), :choose(:make(1))]))
  expect left.year() == 1800 and left.omen().strikes(:fire, House.farm)
  var carried = copy left
  arrange(edit carried, [:carry([5, 6], :inn)])
  expect left.play(:wait) and carried.play(:wait)
  expect burnings(left).sorted() == [1805, 1810] and burnings(carried) == []
}

test "giving away uses no choice, and those who learned from the keepsake keep what they know" {
  var game = replay(8, family_8([:make(0), :learn(5, 4), :carry([5], :inn), :make(0)]))
  expect game.choices_left() == 0 and not game.play(:choose(:carry([5], :farm)))
  arrange(edit game, [:give_away(5)])
  expect game.choices_left() == 0 and shelf(game, :inn) == [] and shelf(game, :farm) == [7]
  expect game.valley.chronicle.last()?.text
    == "Tabitha’s sampler of the Landmark was given away from the Inn."
  memory = knowledge(game.valley.family, 4, :landmark) else panic("Gideon studied it")
  expect (memory.house, memory.year) == (:farm, 1760)
  expect chain(game.valley.family, memory.id).map(it => it.id) == [0, 5, 6]
}

test "what's given away makes room, and never comes back" {
  var game = replay(8, family_8([:make(0), :give_away(5)]))
  expect game.choices_left() == 3
  for choice in [Choice.give_away(5), :carry([5], :inn), :redeem(5, :farm), :learn(5, 4)] {
    expect refused(game, choice) is not none
  }

  arrange(edit game, [:make(0), :make(1), :make(2)])
  expect shelf(game, :farm) == [6, 7, 8]
}

test "only a keepsake on a shelf can be given away, and only while choosing" {
  expect refused(replay(36, brass_in_pawn), :give_away(each(-1, 0, 6, 99))) == :not_on_shelf
  var game = replay(36, brass_in_pawn_until(1830) + [:choose(:redeem(6, :farm)), :wait])
  expect game.stage == :gathering and shelf(game, :farm) == [6]
  expect not game.play(:choose(:give_away(6)))
}
