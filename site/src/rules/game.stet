// A whole game. It follows from a seed and the player's moves, which is all that has to be saved.
import json { Json }
import random
import ./choices { Choice, carry_out }
import ./family { first_year }
import ./gathering { Gathering, gather, last_year, orbit_years }
import ./lives { call_home, live_on }
import ./lookups { residents }
import ./newcomers { founding_family }
import ./omens { Omen, omen_for }
import ./valley { Entry, Topic, Valley }
import ./wear { wear_on }

pub const choices_a_decade = 4

// `go_on` leaves the prologue or a gathering, and `wait` ends the decade's choosing.
pub type Move = choose(Choice) | wait | go_on
pub Move is Json

pub type Stage = prologue | choosing | gathering | finale | deserted

pub type Game {
  pub readonly valley: Valley,
  pub readonly stage: Stage = :prologue,
  pub readonly gatherings: List<Gathering> = [],
  // What the player has arranged in this decade, and what happened by itself in the last one.
  pub readonly arranged: List<Text> = [],
  pub readonly news: List<Entry> = [],
}

pub fn Game.new(seed: Int) -> Game {
  Game { valley: Valley { seed, family: founding_family(seed) } }
}

pub fn replay(seed: Int, moves: [Move]) -> Game {
  var game = Game(seed)
  for move in moves { game.play(move) }
  game
}

// Returns false, and changes nothing, if the move can't be made now.
pub fn Game.play(edit self, move: Move) -> ignorable Bool {
  match (@stage, move) {
    (:choosing, :choose(choice)) if @choices_left() > 0 => @choose(choice) catch _ { return false }
    (:choosing, :wait) => {
      @arranged.clear()
      @news.clear()
      @pass_five_years()
      @finish_decade()
    }
    (:prologue | :gathering, :go_on) => {
      @stage = :choosing
      @finish_decade()
    }
    else => return false
  }

  true
}

pub fn Game.year(self) -> Int { @valley.family.year }

pub fn Game.choices_left(self) -> Int { choices_a_decade - @arranged.size }

pub fn Game.omen(self) -> Omen {
  omen_for(@valley.seed, min(@year(), last_year - 1) / 10 * 10)
}

fn Game.choose(edit self, choice: Choice) {
  carry_out(edit @valley.family, @valley.seed, choice)
  (topic, text) = recount(@valley, choice)
  @valley.note(topic, text)
  @arranged.push(text)
}

// Time moves five years at once, because two of the comet's returns fall in the middle of a decade.
fn Game.finish_decade(edit self) {
  if @stage == :choosing and @year() % 10 != 0 { @pass_five_years() }
}

fn Game.pass_five_years(edit self) {
  omen = @omen()
  recorded = @valley.chronicle.size
  var rng = random.stream(@valley.seed, @year())
  @valley.family.grow_older(5)
  live_on(edit @valley, omen, edit rng)
  wear_on(edit @valley, omen, edit rng)

  is_comet_year = (@year() - first_year) % orbit_years == 0
  if is_comet_year { call_home(edit @valley, edit rng) }
  @news.extend(@valley.chronicle[recorded..])

  if residents(@valley.family).is_empty() {
    @stage = :deserted
  } else if is_comet_year {
    @gatherings.push(gather(@valley.family))
    @stage = if @year() == last_year { :finale } else { :gathering }
  }
}

// Says what came of a choice that has just been carried out.
fn recount(valley: Valley, choice: Choice) -> (Topic, Text) {
  (people, links) = (valley.family.people, valley.family.links)
  newest = links[links.size - 1]
  title = newest.instruction.title

  match choice {
    :learn(source, person) if links[source].form.is_keepsake =>
      (:learning, "{valley.name(person)} learned the {title} from {valley.carrier(links[source])}.")
    :learn(source, person) =>
      (:learning, "{valley.carrier(links[source])} told {valley.name(person)} the {title}.")
    :make(_) =>
      (:learning, "{valley.name(newest.person)} made a {newest.form.name} of the {title}.")
    :apprentice(person, house) =>
      (:journey, "{valley.name(person)} was apprenticed at the {house.title}.")
    :move_in(person, house) => (:journey, "{valley.name(person)} moved to the {house.title}.")
    :marry(person, house) => (
      :wedding,
      "{valley.name(person)} married {valley.name(people.size - 1)} at the {house.title}.",
    )
  }
}
