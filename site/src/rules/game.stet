// A whole game. It follows from a seed and the player's moves, which is all that has to be saved.
import json { Json }
import ./choices { Choice, carry_out }
import ./family { Family, continues }
import ./gathering { Gathering, gather, last_year }
import ./instructions { Instruction }
import ./lesson { Talk, give_lesson, lacking_words, talks_on }
import ./lookups { residents }
import ./newcomers { founding_family }
import ./omens { Omen, omen_for }
import ./people { Person }
import ./promises/choosing { is_fair, is_reported }
import ./promises/kin { has_settled_parents, parts_no_child }
import ./promises/pawning { keeps_pawn_terms, only_pawns }
import ./promises/playing { arranges_nothing, is_arranged, is_inhabited, teaches_within_households }
import ./promises/teaching {
  has_had_lesson, is_lesson_on, is_on_offer, is_pupil, misses_words, only_corrects_children,
  verdict_on,
}
import ./reports { report }
import ./valley { Entry, Valley }
import ./years { is_comet_year, pass_five_years }

pub const choices_a_decade = 4

// `go_on` leaves the prologue or a gathering, and `wait` ends the decade's choosing. `teach` takes
// the lesson at a gathering.
pub type Move = choose(Choice) | wait | go_on | teach(Instruction)
pub Move is Json

pub type Stage = prologue | choosing | gathering | finale | deserted

pub type Game {
  pub readonly valley: Valley,
  pub readonly stage: Stage = :prologue,
  pub readonly gatherings: List<Gathering> = [],
  // What the player has arranged in this decade, and what happened by itself in the last one.
  pub readonly arranged: List<Text> = [],
  pub readonly news: List<Entry> = [],
  // How many of the decade's choices have been used.
  pub readonly spent: Int = 0,
  // Who has taught whom at the gathering that's on show.
  pub readonly lesson: List<Talk> = [],
}
  claim 0 <= @spent <= 4
  claim 1760 <= @valley.family.year <= 2060
  claim match @stage {
    :prologue => @valley.family.year == 1760
    :choosing => @valley.family.year % 10 == 0 and @valley.family.year < 2060
    :gathering => @valley.family.year is 1835 | 1910 | 1985
    :finale => @valley.family.year == 2060
    :deserted => true
  }
  // The game ends early only if nobody is left in the valley.
  claim (@stage != :deserted) == is_inhabited(@valley.family)
  // Each return that anyone was there to see has had one gathering.
  claim @gatherings.size == (@valley.family.year - Int(@stage == :deserted) - 1760) / 75
  claim every i, gathering in @gatherings { gathering.year == 1835 + 75 * i }
  // Until its lesson, the gathering that's on show is that of the family as it is now.
  claim if @stage is :gathering | :finale and @lesson.is_empty() {
    @gatherings.last() == gather(@valley.family)
  }
  claim @lesson.is_empty() or @stage == :gathering
  claim has_settled_parents(@valley.family)
  claim keeps_pawn_terms(@valley.family)
  claim every method {
    @valley.seed == old @valley.seed and continues(old @valley.family, @valley.family)
  }

pub fn Game.new(seed: Int) -> Game {
  claim result.valley.seed == seed and result.stage == :prologue and result.arranged.is_empty()
  claim result.spent == 0

  Game { valley: Valley { seed, family: founding_family(seed) } }
}

pub fn replay(seed: Int, moves: [Move]) -> Game {
  var game = Game(seed)
  for move in moves { game.play(move) }
  game
}

// The position of the last choice, wait or lesson that a replay accepts.
pub fn last_step(seed: Int, moves: [Move]) -> Int? {
  var game = Game(seed), last: Int? = none
  for i, move in moves {
    if game.play(move) and move != :go_on { last = i }
  }

  last
}

// Returns false, and changes nothing, if the move can't be made now.
pub fn Game.play(edit self, move: Move) -> ignorable Bool {
  claim result == match move {
    :choose(choice) => old @stage == :choosing
      and (old @spent < 4 or choice is :give_away(_))
      and is_fair(old @valley.family, choice)
    :wait => old @stage == :choosing
    :go_on => old @stage is :prologue | :gathering
    :teach(instruction) => is_on_offer(old self, instruction)
  }

  claim if not result { identical(self, old self) }
  claim if result and move is :choose(choice) { is_arranged(old self, choice, self) }
  claim if result and move is :teach(instruction) { has_had_lesson(old self, instruction, self) }
  claim if move is :teach(instruction) {
    only_corrects_children(old @valley.family, instruction, @valley.family)
  }

  claim if result and move is not :teach(_) { @lesson.is_empty() }
  claim if move is :wait | :go_on { arranges_nothing(old @valley.family, @valley.family) }
  claim if move is :wait | :go_on { only_pawns(old @valley.family, @valley.family) }
  claim teaches_within_households(old @valley.family, @valley.family)
  claim parts_no_child(old @valley.family, @valley.family)

  // The choices come back only as time passes, and time never runs past the end of a decade.
  spec began = old @valley.family.year
  claim if result and move == :wait {
    @arranged.is_empty() and @spent == 0 and began < @valley.family.year <= began + 10
  }

  claim if result and move == :go_on {
    @arranged == old @arranged
      and @spent == old @spent
      and if began % 10 == 0 {
        @stage == :choosing and @valley == old @valley
      } else {
        @valley.family.year == began + 5
      }
  }

  // A gathering is recorded as it's held, and is never changed afterward.
  claim if result and move is not :teach(_) and @stage is :gathering | :finale {
    @gatherings == old @gatherings + [gather(@valley.family)]
  } else {
    @gatherings == old @gatherings
  }

  match (@stage, move) {
    (:choosing, :choose(choice)) if @can_afford(choice) => @choose(choice) catch _ { return false }
    (:choosing, :wait) => {
      @arranged.clear()
      @spent = 0
      @news.clear()
      @finish_decade()
    }
    (:gathering, :go_on) if @year() % 10 != 0 => @finish_decade()
    (:prologue | :gathering, :go_on) => {
      @lesson.clear()
      @stage = :choosing
    }
    (:gathering, :teach(instruction)) => return @teach(instruction)
    else => return false
  }

  true
}

pub fn Game.year(self) -> Int { @valley.family.year }

pub fn Game.choices_left(self) -> Int {
  claim result == 4 - @spent

  choices_a_decade - @spent
}

pub fn Game.can_afford(self, choice: Choice) -> Bool { choice.cost() <= @choices_left() }

// The gathering that's on show, if it's at one of the first three returns and has had no lesson.
fn Game.gathering_before_lesson(self) -> read Gathering? {
  if @stage == :gathering and @lesson.is_empty() { @gatherings.last() } else { none }
}

// Who would learn this instruction from whom, if a lesson can be taken now.
pub fn Game.offer(self, instruction: Instruction) -> List<Talk> {
  claim result.is_empty() != is_on_offer(self, instruction)
  claim result.is_empty()
    or is_lesson_on(@valley.family, verdict_on(@valley.family, instruction), result)

  gathering = @gathering_before_lesson() else return []
  talks_on(@valley.family, gathering.verdicts[Int(instruction)])
}

pub fn Game.has_offer(self) -> Bool { Instruction.all.any(it => not @offer(it).is_empty()) }

// The children who would have had a lesson, at a return where nobody at home can teach any of them.
pub fn Game.left_out(self) -> List<Person> {
  spec family = @valley.family
  spec has_no_lesson = @stage == :gathering
    and @lesson.is_empty()
    and every instruction: Instruction { not is_on_offer(self, instruction) }
  claim if has_no_lesson {
    result == family.people.filter(it => misses_words(family, gather(family).verdicts, it))
  } else {
    result.is_empty()
  }

  // What the scene says of them is true.
  claim every child in result {
    every instruction: Instruction { not is_pupil(family, verdict_on(family, instruction), child) }
  }

  gathering = @gathering_before_lesson() else return []
  if @has_offer() { [] } else { lacking_words(@valley.family, gathering.verdicts) }
}

pub fn Game.omen(self) -> Omen {
  omen_for(@valley.seed, min(@year(), last_year - 1) / 10 * 10)
}

fn Game.choose(edit self, choice: Choice) {
  proved require @stage == :choosing and @can_afford(choice)

  claim succeeds == is_fair(old @valley.family, choice)
  claim if fails { identical(self, old self) } else { is_arranged(old self, choice, self) }

  deed = carry_out(edit @valley.family, @valley.seed, choice)
  (topic, text) = report(@valley, deed)
  prove is_reported(old @valley.family, choice, @valley.family, text) by { cases choice }
  @valley.note(topic, text)
  @arranged.push(text)
  @spent += choice.cost()
}

fn Game.teach(edit self, instruction: Instruction) -> Bool {
  claim result == is_on_offer(old self, instruction)
  claim if result { has_had_lesson(old self, instruction, self) } else { identical(self, old self) }
  claim @gatherings == old @gatherings
  claim teaches_within_households(old @valley.family, @valley.family)
  claim only_corrects_children(old @valley.family, instruction, @valley.family)

  talks = @offer(instruction)
  if talks.is_empty() { return false }
  give_lesson(edit @valley, talks)
  @lesson = talks
  true
}

// Time moves five years at once, because two of the comet's returns fall in the middle of a decade.
// It stops short for one of those, or if the valley empties.
fn Game.finish_decade(edit self) {
  proved require @stage is :choosing | :gathering

  omen = @omen()
  @lesson.clear()
  recorded = @valley.chronicle.size
  pass_five_years(edit @valley, omen)
  if stage_of(@valley.family) == :choosing and @valley.family.year % 10 != 0 {
    pass_five_years(edit @valley, omen)
  }

  @news.extend(@valley.chronicle[recorded..])
  @stage = stage_of(@valley.family)
  if @stage is :gathering | :finale { @gatherings.push(gather(@valley.family)) }
}

// Where the game stands when some years have just passed.
fn stage_of(family: Family) -> Stage {
  claim (result != :deserted) == is_inhabited(family)

  if residents(family).is_empty() { return :deserted }
  if family.year == last_year { return :finale }
  if is_comet_year(family.year) { :gathering } else { :choosing }
}
