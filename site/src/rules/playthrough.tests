// The players for the tests that need whole games. Other tests rely on particular stories of
// theirs, so don't change the order in which they list their choices or roll their dice.
import random { Rng }
import ./advice { advise }
import ./choices { Choice, refusal }
import ./family { Family }
import ./game { Game, Move, replay }
import ./instructions { Instruction }
import ./lookups { keepsakes, residents }
import ./pawnshop { in_pawn }
import ./people { House }

// The moves of a player who follows the advice and takes no lesson. A share of the choices are
// apprenticeships, weddings and crafts that are made on a whim.
pub fn playthrough(seed: Int, whimsy: F64 = 0.0) -> List<Move> {
  var rng = random.new(seed)
  moves_to_the_end(Game(seed), game => advised_move(game, whimsy, plain_whim, edit rng))
}

// The moves of a player whose whims are of every kind, and who takes most of the lessons.
pub fn wild_playthrough(seed: Int, whimsy: F64) -> List<Move> {
  var rng = random.new(seed)
  moves_to_the_end(Game(seed), game => {
    move = advised_move(game, whimsy, wild_whim, edit rng)
    offered = Instruction.all.filter(it => not game.offer(it).is_empty())
    if rng.choice(offered) is some(picked) and rng.chance(0.8) { :teach(picked) } else { move }
  })
}

// The moves of a player who arranges nothing, after any in `opening`.
pub fn idle_playthrough(seed: Int, opening: [Move] = []) -> List<Move> {
  opening + moves_to_the_end(replay(seed, opening), idle_move)
}

// The moves of a player who follows the advice until a year has come.
pub fn moves_until(seed: Int, year: Int) -> List<Move> { cut_off(seed, playthrough(seed), year) }

pub fn idle_until(seed: Int, year: Int, opening: [Move] = []) -> List<Move> {
  cut_off(seed, idle_playthrough(seed, opening: opening), year)
}

// The moves that it takes to reach a year.
fn cut_off(seed: Int, moves: [Move], year: Int) -> List<Move> {
  var game = Game(seed), made = 0
  while game.year() < year {
    game.play(moves.get(made) else panic("the valley empties before {year}"))
    made += 1
  }

  moves[..made]
}

fn moves_to_the_end(take game: Game, next_move: fn(Game) -> Move) -> List<Move> {
  var moves = List<Move>()
  while game.stage is not :finale | :deserted {
    move = next_move(game)
    expect game.play(move)
    moves.push(move)
  }

  moves
}

fn idle_move(game: Game) -> Move {
  if game.stage == :choosing { :wait } else { :go_on }
}

fn advised_move(
  game: Game,
  whimsy: F64,
  whim: fn(Family, edit Rng) -> Choice?,
  edit rng: Rng,
) -> Move {
  if game.stage != :choosing or game.choices_left() == 0 { return idle_move(game) }
  fancied = if rng.chance(whimsy) { whim(game.valley.family, edit rng) } else { none }
  :choose(fancied else advise(game.valley)?.choice else return :wait)
}

fn plain_whim(family: Family, edit rng: Rng) -> Choice? {
  rng.choice(allowed(family, plain_choices(family)))
}

// There are far more talks to choose from than anything else, so this draws a kind first.
fn wild_whim(family: Family, edit rng: Rng) -> Choice? {
  choices =
    allowed(family, plain_choices(family) + moves_and_talks(family) + keepsake_choices(family))
  kinds = ["talk", "craft", "apprenticeship", "wedding", "move", "carrying", "redeeming", "gift"]
    .map(kind => choices.filter(it => kind_of(:choose(it)) == kind))
    .filter(it => not it.is_empty())
  rng.choice(try rng.choice(kinds))
}

fn allowed(family: Family, choices: [Choice]) -> List<Choice> {
  choices.filter(choice => refusal(family, choice) is none)
}

// Every apprenticeship, wedding and craft that could be asked for.
fn plain_choices(family: Family) -> List<Choice> {
  var choices = List<Choice>()
  for person in residents(family) {
    for house in House.all {
      choices.extend([:apprentice(person.id, house), :marry(person.id, house)])
    }
  }

  choices + family.links.filter(it => it.survives()).map(it => Choice.make(it.id))
}

fn moves_and_talks(family: Family) -> List<Choice> {
  people = residents(family)
  moves = people.flat_map(person => House.all.map(house => Choice.move_in(person.id, house)))
  sources = family.links.filter(it => it.survives())
  moves + sources.flat_map(source => people.map(person => Choice.learn(source.id, person.id)))
}

// Every way of carrying, redeeming or giving away what there is.
fn keepsake_choices(family: Family) -> List<Choice> {
  var choices = List<Choice>()
  for from in House.all {
    var loads: List<List<Int>> = [[]]
    for link in keepsakes(family, from) {
      loads.extend(loads.map(load => load + [link.id]))
      choices.push(:give_away(link.id))
    }

    for load in loads {
      choices.extend(House.all.map(house => Choice.carry(load, house)))
    }

    choices.extend(in_pawn(family).map(keepsake => Choice.redeem(keepsake.id, from)))
  }

  choices
}

pub table kind_of(move: Move) -> Str {
  :choose(:learn(_, _))      => "talk"
  :choose(:make(_))          => "craft"
  :choose(:apprentice(_, _)) => "apprenticeship"
  :choose(:marry(_, _))      => "wedding"
  :choose(:move_in(_, _))    => "move"
  :choose(:carry(_, _))      => "carrying"
  :choose(:redeem(_, _))     => "redeeming"
  :choose(:give_away(_))     => "gift"
  :teach(_)                  => "lesson"
  else                       => "time"
}

test "a player who acts only on whims makes every kind of choice, and takes a lesson" {
  expect Set.of(wild_playthrough(1, 1.0).map(kind_of)).size == 10
}

test "following the advice blindly wins some games, but not most" {
  set_time_limit(120s)
  games = List.filled_by(20, seed => replay(seed, playthrough(seed)))
  wins = games.count(game => game.gatherings.any(gathering => gathering.opens_box()))
  expect 2 <= wins <= 9
}

test "the advice leaves no small child without a grown-up in family 83" {
  var game = Game(83)
  for move in playthrough(83) {
    if game.year() == 1860 and move == :wait { break }
    game.play(move)
  }

  people = residents(game.valley.family)
  expect game.year() == 1860 and people.any(it => it.age(1860) == 6)
  for child in people.filter(it => it.age(1860) < 8) {
    expect people.any(it => it.house() == child.house() and it.age(1860) >= 18)
  }
}
