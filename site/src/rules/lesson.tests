import ./game { Game, replay }
import ./gathering { gather }
import ./instructions { Instruction }
import ./lookups { knowledge }
import ./playthrough { moves_until }
import ./samples { ada, ben, cora, dan, landmark, small_family, someone, song_until_1835 }

// Each teller and child, if the family gathered now and had a lesson on the Landmark.
fn pairs(family: Family) -> List<Text> {
  talks_on(family, gather(family).verdicts[0]).map(
    it => "{family.people[family.links[it.source].person].name} to {family.people[it.child].name}"
  )
}

test "a lesson is for children of 5 to 17" {
  var family = small_family()
  age = each(4, 5, 17, 18)
  family.welcome(someone("Eve", 1760 - age, :farm))
  expect pairs(family).has("Ada to Eve") == (age is 5 | 17)
}

test "it's for those with other words, and not for one who says or sings the agreed ones" {
  var family = small_family()
  is_misheard = each(true, false)
  family.hand_on(landmark, cora, each(:memory, :song), is_misheard: is_misheard)
  expect pairs(family).has("Ada to Cora") == is_misheard
}

test "a teller has to be 10, and may be younger than the child" {
  var family = small_family()
  age = each(9, 10)
  family.welcome(someone("Fay", 1745, :farm))
  family.hand_on(landmark, family.welcome(someone("Eve", 1760 - age, :farm)), :song)
  family.bury(ada)
  expected: List<Text> = if age == 10 { ["Eve to Cora", "Eve to Fay"] } else { [] }
  expect pairs(family) == expected
}

test "the eldest teaches, and of two the same age, whoever is named first" {
  var family = small_family()
  eve = family.welcome(someone("Eve", 1730, :farm))
  fay = family.welcome(someone("Fay", 1730, :farm))
  for person in [ben, fay, eve] { family.hand_on(landmark, person, :memory) }
  expect pairs(family) == ["Ada to Cora"]
  family.bury(ada)
  expect pairs(family) == ["Fay to Cora"]
}

test "wrong words are taught if they were agreed, and not by an elder who was outvoted" {
  var family = small_family()
  family.hand_on(landmark, ben, :song, is_misheard: true)
  family.hand_on(5, family.welcome(someone("Eve", 1741, :farm)), :song)
  expect pairs(family) == ["Ben to Cora"]
}

test "a child learns only from their own house, though someone older said the words too" {
  var family = small_family()
  family.welcome(someone("Eve", 1752, :inn))
  expect pairs(family) == ["Ada to Cora"]
  family.move(dan, :farm)
  family.hand_on(landmark, dan, :memory)
  family.move(dan, :inn)
  expect pairs(family) == ["Ada to Cora", "Dan to Eve"]
}

test "the absent and the dead neither teach nor learn, and a keepsake teaches nobody" {
  var family = small_family()
  family.hand_on(landmark, ada, :sampler)
  person = each(ada, cora)
  if each(true, false) { family.bury(person) } else { family.move(person, none) }
  expect pairs(family) == []
}

fn expect_no_lesson(game: Game) {
  for instruction in Instruction.all {
    var tried = copy game
    expect game.offer(instruction) == [] and not tried.play(:teach(instruction)) and tried == game
  }
}

test "a return has one lesson, which uses no choice and leaves the gathering as it was" {
  before = replay(47, moves_until(47, 1835))
  var game = copy before
  expect game.play(:teach(:paces))
  expect game.gatherings == before.gatherings and game.stage == :gathering
  expect game.valley.chronicle[before.valley.chronicle.size..].map(it => "{it.year} {it.text}")
    == ["1835 Samuel told Walter the Paces.", "1835 Samuel told Selina the Paces."]
  expect_no_lesson(game)

  expect game.play(:go_on) and (game.year(), game.choices_left()) == (1840, 4)
  expect not game.news.any(it => it.text.contains(" told "))
  expect_no_lesson(game)
}

test "the agreed words become a memory, in place of a child's song" {
  var game = replay(614, song_until_1835)
  expect not game.play(:teach(:paces)) and game.play(:teach(:landmark))
  family = game.valley.family
  expect game.lesson.map(it => game.valley.name(it.child)) == ["Walter", "Alfred"]
  for talk in game.lesson {
    link = knowledge(family, talk.child, :landmark) else panic("they have just learned it")
    expect link.form == :memory and game.valley.key_word(link) == "wall"
    expect link.source == talk.source and game.valley.carrier(family.links[talk.source]) == "Phoebe"
    expect family.links
        .filter(it => it.person == talk.child and it.form == :song)
        .map(it => it.ending?.loss)
      == [:replaced]
  }
}

test "there's no lesson before the box is buried, or in 2060" {
  expect_no_lesson(Game(8))

  // Family 8 has a child who could have learned something at the last return.
  game = replay(8, moves_until(8, 2060))
  expect game.stage == :finale
  expect game.gatherings[3].verdicts.any(it => not talks_on(game.valley.family, it).is_empty())
  expect_no_lesson(game)
}
