// Which rules a story was played under. The same moves tell the same story only within one edition.
import ./choices { companions, free_beds, refusal }
import ./game { Game, Move }

// Raise this with any change that alters a story, such as one to a choice, to the odds or to the
// order in which dice are rolled. edition.tests fails until you do.
pub const edition = 2

// The edition of a save that doesn't give one. Those were played under edition 1, in which children
// stayed behind when a parent moved. If none had to, the story is the same in edition 2.
pub fn edition_of(seed: Int, moves: [Move]) -> Int {
  var game = Game(seed)
  for move in moves {
    if left_a_child(game, move) { return 1 }
    game.play(move)
  }

  2
}

// Edition 1 needed beds only for the grown, so it allowed some moves that are now refused.
fn left_a_child(game: Game, move: Move) -> Bool {
  :choose(:move_in(person, house)) = move else return false
  if game.stage != :choosing or game.choices_left() == 0 { return false }
  family = game.valley.family
  if refusal(family, :move_in(person, house)) is some(why) and why != :no_bed { return false }

  along = companions(family, person)
  children = along.count(it => it.is_child(family.year))
  children > 0 and free_beds(family, house) >= 1 + along.size - children
}
