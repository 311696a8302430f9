// A player for the tests that need whole games.
import random { Rng }
import ./advice { advise }
import ./choices { Choice, refusal }
import ./family { Family }
import ./game { Game, Move, replay }
import ./instructions { Instruction }
import ./lookups { keepsakes, residents }
import ./pawnshop { in_pawn }
import ./people { House }

fn allowed_choices(family: Family, tries_anything: Bool) -> List<Choice> {
  var choices = List<Choice>()
  for person in residents(family) {
    for house in House.all {
      choices.extend([:apprentice(person.id, house), :marry(person.id, house)])
      if tries_anything { choices.push(:move_in(person.id, house)) }
    }
  }

  for link in family.links {
    if not link.survives() { continue }
    choices.push(:make(link.id))
    if tries_anything {
      choices.extend(residents(family).map(it => Choice.learn(link.id, it.id)))
    }
  }

  if tries_anything { choices.extend(keepsake_choices(family)) }
  choices.filter(choice => refusal(family, choice) is none)
}

// Every way of carrying, redeeming or giving away what there is, whether or not it's allowed.
fn keepsake_choices(family: Family) -> List<Choice> {
  var choices = List<Choice>()
  for from in House.all {
    var loads: List<List<Int>> = [[]]
    for link in keepsakes(family, from) {
      loads.extend(loads.map(load => load + [link.id]))
      choices.push(:give_away(link.id))
    }

    for load in loads {
      choices.extend(House.all.map(house => Choice.carry(load, house)))
    }

    choices.extend(in_pawn(family).map(keepsake => Choice.redeem(keepsake.id, from)))
  }

  choices
}

pub table kind_of(move: Move) -> Str {
  :choose(:learn(_, _))      => "talk"
  :choose(:make(_))          => "craft"
  :choose(:apprentice(_, _)) => "apprenticeship"
  :choose(:marry(_, _))      => "wedding"
  :choose(:move_in(_, _))    => "move"
  :choose(:carry(_, _))      => "carrying"
  :choose(:redeem(_, _))     => "redeeming"
  :choose(:give_away(_))     => "gift"
  :teach(_)                  => "lesson"
  else                       => "time"
}

// There are far more talks to choose from than anything else, so with those it draws a kind first.
fn any_choice(family: Family, tries_anything: Bool, edit rng: Rng) -> Choice? {
  choices = allowed_choices(family, tries_anything)
  if not tries_anything { return rng.choice(choices) }
  kinds = ["talk", "craft", "apprenticeship", "wedding", "move", "carrying", "redeeming", "gift"]
    .map(kind => choices.filter(it => kind_of(:choose(it)) == kind))
    .filter(it => not it.is_empty())
  rng.choice(try rng.choice(kinds))
}

// The moves of a player who follows the advice, except for a share of choices made on a whim.
// Those include talks, moves and what's done with keepsakes only with `tries_anything`, which also
// takes most of the lessons. The page tests rely on particular stories that were found without it.
pub fn playthrough(seed: Int, whimsy: F64 = 0.0, tries_anything: Bool = false) -> List<Move> {
  var game = Game(seed), moves = List<Move>(), rng = random.new(seed)
  while game.stage is not :finale | :deserted {
    var move: Move = if game.stage == :choosing { :wait } else { :go_on }
    if game.stage == :choosing and game.choices_left() > 0 {
      whim = if rng.chance(whimsy) {
        any_choice(game.valley.family, tries_anything, edit rng)
      } else {
        none
      }

      if (whim else advise(game.valley)?.choice) is some(choice) { move = :choose(choice) }
    }

    offered = Instruction.all.filter(it => not game.offer(it).is_empty())
    if tries_anything and rng.choice(offered) is some(instruction) and rng.chance(0.8) {
      move = :teach(instruction)
    }

    expect game.play(move)
    moves.push(move)
  }

  moves
}

test "a player who acts only on whims makes every kind of choice, and takes a lesson" {
  expect Set.of(playthrough(1, whimsy: 1.0, tries_anything: true).map(kind_of)).size == 10
}

test "following the advice blindly wins some games, but not most" {
  set_time_limit(120s)
  games = List.filled_by(20, seed => replay(seed, playthrough(seed)))
  wins = games.count(game => game.gatherings.any(gathering => gathering.opens_box()))
  expect 2 <= wins <= 9
}

test "the advice leaves no small child without a grown-up in family 83" {
  var game = Game(83)
  for move in playthrough(83) {
    if game.year() == 1860 and move == :wait { break }
    game.play(move)
  }

  people = residents(game.valley.family)
  expect game.year() == 1860 and people.any(it => it.age(1860) == 6)
  for child in people.filter(it => it.age(1860) < 8) {
    expect people.any(it => it.house() == child.house() and it.age(1860) >= 18)
  }
}
