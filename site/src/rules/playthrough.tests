// Plays whole games, and watches every move from outside for a breach of the brief's rules.
import random
import ./advice { advise }
import ./choices { Choice, beds, refusal }
import ./family { Family }
import ./game { Game, Move, replay }
import ./lookups { chain, household, residents }
import ./people { House }

fn allowed_choices(family: Family) -> List<Choice> {
  var choices = List<Choice>()
  for person in residents(family) {
    for house in House.all {
      choices.extend([:apprentice(person.id, house), :marry(person.id, house)])
    }
  }

  for link in family.links {
    if link.survives() { choices.push(:make(link.id)) }
  }

  choices.filter(choice => refusal(family, choice) is none)
}

// The moves of a player who follows the advice, except for a share of choices made on a whim.
pub fn playthrough(seed: Int, whimsy: F64 = 0.0) -> List<Move> {
  var game = Game(seed), moves = List<Move>(), rng = random.new(seed)
  while game.stage is not :finale | :deserted {
    var move: Move = if game.stage == :choosing { :wait } else { :go_on }
    if game.stage == :choosing and game.choices_left() > 0 {
      whim = if rng.chance(whimsy) { rng.choice(allowed_choices(game.valley.family)) } else { none }
      if (whim else advise(game.valley)?.choice) is some(choice) { move = :choose(choice) }
    }

    expect game.play(move)
    moves.push(move)
  }

  moves
}

// Someone who has learned may since have died or left, so either side of the move will do.
fn lived_in(house: House, person: Int, before: Family, after: Family) -> Bool {
  if before.people.get(person) is some(earlier) and earlier.house() == house { return true }
  after.people[person].house() == house
    or (person >= before.people.size and not after.people[person].is_alive())
}

fn audit(before: Family, after: Family) {
  for link in after.links[before.links.size..] {
    source = after.links[link.source else panic("only the founder knows without being told")]
    expect link.year <= (source.ending?.year else link.year)
    expect lived_in(link.house, link.person, before, after)
    expect if source.form.is_keepsake {
      source.house == link.house
    } else {
      lived_in(link.house, source.person, before, after)
    }

    expect chain(after, link.id)[0].person == 0
  }

  expect House.all.all(house => household(after, house).size <= beds)
  expect Set.of(residents(after).map(person => person.name)).size == residents(after).size
}

test "the rules hold through whole games" {
  seed = each(0..12)
  var game = Game(seed)
  for move in playthrough(seed, whimsy: 0.3) {
    before = copy game.valley.family
    game.play(move)
    audit(before, game.valley.family)
  }

  years = game.gatherings.map(gathering => gathering.year)
  expect game.stage == :deserted or years == [1835, 1910, 1985, 2060]
}

test "following the advice blindly wins some games, but not most" {
  set_time_limit(120s)
  games = List.filled_by(20, seed => replay(seed, playthrough(seed)))
  wins = games.count(game => game.gatherings.any(gathering => gathering.opens_box()))
  expect 2 <= wins <= 9
}
