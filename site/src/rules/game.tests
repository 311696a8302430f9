import ./lookups { household, known_by }
import ./playthrough { idle_playthrough }
import ./samples { song_at_the_inn }

test "a decade has four choices, and a refused one isn't counted" {
  var game = Game(1)
  expect not game.play(:choose(:learn(0, 4))) and not game.play(:wait)
  expect game.play(:go_on) and not game.play(:go_on)
  expect game.play(:choose(:learn(0, 4))) and not game.play(:choose(:learn(0, 4)))
  expect game.play(:choose(:make(1))) and game.play(:choose(:apprentice(3, :forge)))
  expect game.play(:choose(:learn(1, 4))) and not game.play(:choose(:learn(2, 4)))
  expect game.play(:wait)
  expect (game.year(), game.choices_left()) == (1770, 4)
}

test "a family that's told nothing never opens the box" {
  seed = each(0..10)
  game = replay(seed, idle_playthrough(seed))
  expect game.stage is :deserted | :finale
  expect not game.gatherings.any(gathering => gathering.opens_box())
}

test "children at the farm don't catch a song that's sung at the inn" {
  family = replay(4321, song_at_the_inn).valley.family
  known =
    family.links.filter(it => it.is_known()).map(it => (it.person, it.form, family.house_of(it)))
  expect family.year == 1780 and known == [(3, :song, :inn)]

  farm = household(family, :farm)
  expect farm.map(it => "{it.name}, {it.age(1780)}")
    == ["Tabitha, 39", "Keziah, 28", "Ezra, 38", "Gideon, 18", "Patience, 12", "Samuel, 0"]
  expect farm.all(it => known_by(family, it.id).is_empty())
}
