// Small families and short stories that the tests of several files share.
import ./choices { Choice }
import ./family { Family }
import ./game { Game, Move }
import ./people { House, Name, Person }
import ./playthrough { idle_until }

pub const ada = 0
pub const ben = 1
pub const cora = 2
pub const dan = 3

// The ids of the founder's own links.
pub const landmark = 0
pub const paces = 1

pub fn someone(name: Name, born: Int, house: House) -> Person {
  Person { name, born, whereabouts: :home(house), parent: ada }
}

// It's 1760. Ada, 40, lives at the farm with Ben, 20, and Cora, 10. Dan, 19, lives at the inn.
pub fn small_family() -> Family {
  var family = Family(Person { name: "Ada", born: 1720, whereabouts: :home(:farm) })
  family.welcome(Person { ..someone("Ben", 1740, :farm), sex: :male })
  family.welcome(someone("Cora", 1750, :farm))
  family.welcome(Person { ..someone("Dan", 1741, :inn), sex: :male })
  family
}

// Family 8 in 1760, with these choices made. Tabitha (0) lives at the Farm with Prudence (2), Ezra
// (3) and Gideon (4), and Amos (1) is at the Inn. Her memories are links 0 to 4, so the first thing
// that she makes is link 5.
pub fn family_8(choices: [Choice]) -> List<Move> {
  moves = [Move.go_on] + choices.map(it => Move.choose(it))
  var game = Game(8)
  for move in moves { expect game.play(move) }
  moves
}

// Family 4321 up to 1780. Susannah has sung the Landmark at the inn since 1770.
pub const song_at_the_inn: List<Move> = [
  :go_on, :choose(:learn(0, 3)), :choose(:apprentice(3, :inn)), :choose(:marry(2, :farm)), :wait,
  :choose(:make(5)), :wait,
]

// Family 36 up to 1820. Ezra's brass of the Landmark (link 6), which he made at the Forge in 1770,
// has just been pawned, and nobody knows any instruction.
pub const brass_in_pawn: List<Move> = [
  :go_on, :choose(:learn(0, 3)), :choose(:apprentice(3, :forge)), :wait, :choose(:make(5)), :wait,
  :wait, :wait, :wait, :wait,
]

// The same family, left to itself until a later year.
pub fn brass_in_pawn_until(year: Int) -> List<Move> { idle_until(36, year, opening: brass_in_pawn) }

// Families 614 and 1077 up to the return of 1835. All that's left is a song of the Landmark, which
// is sung at the Inn in three versions.
pub const song_until_1835: List<Move> = [
  :go_on, :choose(:learn(0, 3)), :choose(:apprentice(3, :inn)), :wait, :choose(:make(5)),
  :choose(:marry(3, :inn)), :wait, :wait, :wait, :wait, :wait, :wait, :wait,
]
