// Notices a change to the stories that comes without a new edition.
import codec
import random { Rng }
import sha256 { Sha256 }
import ./choices { Choice, refusal }
import ./family { Family }
import ./game { Game, Move }
import ./instructions { Instruction }
import ./links { Link }
import ./lookups { keepsakes, knowledge, residents }
import ./names { surname }
import ./omens { omen_for }
import ./pawnshop { in_pawn }
import ./people { House }
import ./playthrough { kind_of }

// A `plain` player makes only the first five kinds of choice. A `keeper` also carries, redeems and
// gives away keepsakes, and a `teacher` takes lessons at the returns. Each has its own families.
table Player | first_seed: Int {
  plain      | 1
  keeper     | 2
  teacher    | 3
}

data Fingerprint { edition: Int, player: Player, digest: Text }

// Never change one, since saved games rely on it. If the stories have changed, raise `edition`, and
// add a row for each player. Edition 1 had nothing for a keeper or a teacher to do.
const fingerprints: List<Fingerprint> = [
  Fingerprint { edition: 1, player: :plain, digest: "bff38af5bfa5edad" },
  Fingerprint { edition: 2, player: :plain, digest: "56b3783391917206" },
  Fingerprint { edition: 2, player: :keeper, digest: "5277ea2a68eed457" },
  Fingerprint { edition: 2, player: :teacher, digest: "8702d3d5700aed5a" },
]

// What has come of a player's games. A rule that never came up could change unnoticed, so `seen`
// has those that did.
type Trial { player: Player, hash: Sha256 = Sha256(), seen: Set<Text> = Set() }

// Plays 303 families to the end, and hashes their stories.
fn play_families(player: Player) -> Trial {
  var trial = Trial { player }
  for seed in player.first_seed..=9999 by 33 {
    var game = Game(seed), rng = random.new(seed)
    while game.play(:go_on) or game.play(:wait) {
      match player {
        :plain => trial.spend_choices(edit game, any_attempt, edit rng)
        :keeper => trial.try_keepsakes(edit game, edit rng)
        :teacher => {
          trial.try_lessons(edit game, edit rng)
          trial.spend_choices(edit game, any_teaching_attempt, edit rng)
        }
      }
    }

    trial.note_story(game)
    if player == :keeper { trial.note_travels(game.valley.family) }
  }

  trial
}

fn Trial.expect_fingerprint(self) {
  digest = codec.hex(@hash.digest()[..8])
  expect fingerprints.filter(it => it.player == @player and it.edition >= edition)
    == [Fingerprint { edition, player: @player, digest }]
}

test "the stories are those of this edition, so a change to them needs a new one" {
  set_time_limit(120s)
  trial = play_families(:plain)
  expect trial.seen == Set<Text>.of([
    "talk", "craft", "apprenticeship", "wedding", "move", "memory", "song", "sampler", "brass",
    "died", "forgotten", "replaced", "burned", "rotted", "pawned", "finale", "deserted",
  ])
  trial.expect_fingerprint()
}

test "so are the stories in which keepsakes are carried, redeemed and given away" {
  set_time_limit(120s)
  trial = play_families(:keeper)
  needed: List<Text> = [
    "carrying", "carrying no_grown_up", "carrying one_like_it", "carrying shelf_full",
    "carrying hangs_here", "carrying not_on_shelf", "redeeming", "redeeming no_grown_up",
    "redeeming one_like_it", "redeeming shelf_full", "redeeming not_in_pawn", "gift", "last gift",
    "gift not_on_shelf", "redeemed just in time", "pawned again", "traveled, sold",
    "traveled, burned", "traveled, rotted", "traveled, given_away",
  ]
  expect needed.filter(it => not trial.seen.has(it)) == []
  trial.expect_fingerprint()
}

test "so are the stories in which the children have lessons at the returns" {
  set_time_limit(120s)
  trial = play_families(:teacher)
  needed: List<Text> = [
    "lesson in 1835", "lesson in 1910", "lesson in 1985", "finale", "child of 4", "child of 5",
    "child of 17", "child of 18", "teller of 9", "teller of 10", "tellers of one age",
    "eldest named later", "nobody at home", "elder elsewhere", "other words", "wrong words",
  ]
  expect needed.filter(it => not trial.seen.has(it)) == []
  trial.expect_fingerprint()
}

fn Trial.note_story(edit self, game: Game) {
  @seen.add(game.stage.name)
  for link in game.valley.family.links { @seen.add(left_home(link)?.1 else link.form.name) }
  for line in retell(game) { @hash.add("{line}\n") }
}

// All that happened in a game. The fields are spelled out, so renaming one changes nothing.
fn retell(game: Game) -> List<Text> {
  valley = game.valley
  var lines: List<Text> = [surname(valley.seed), game.stage.name]
  for it in valley.chronicle { lines.push("{it.year} {it.text}") }
  for it in valley.family.people {
    lines.push("{it.name} {it.born} {it.sex.name} {it.nature.name} {it.trade?.name else ""}")
    lines.push("{it.house()?.name else ""} {it.spouse else -1} {it.parent else -1}")
    lines.push("{it.looks.skin} {it.looks.hair} {it.looks.style} {it.looks.cloth}")
  }

  for it in valley.family.links {
    lines.push("{it.year} {it.house.name} {it.person} {it.form.name} {valley.sentence(it)}")
    lines.push("{it.source else -1} {left_home(it)?.0 else -1} {left_home(it)?.1 else ""}")
  }

  for gathering in game.gatherings {
    lines.extend(gathering.guests.map(it => it.name))
    lines.extend(gathering.verdicts.map(it => "{it.voices.size} {it.agreed?.name else ""}"))
    lines.push("{gathering.year} {gathering.opens_box()}")
  }

  for year in 1760..game.year() by 10 {
    omen = omen_for(valley.seed, year)
    lines.push("{omen.headline} {omen.warning() else ""}")
  }

  lines
}

// When and how a link was first lost to the family. Edition 2 began with no pawnshop, so this goes
// by the pawning and not by the sale, and its stories still have the fingerprint that they had
// then.
fn left_home(link: Link) -> (Int, Text)? {
  if link.travels.first_where(it => it.place == :pawnshop) is some(stay) {
    return (stay.year, "pawned")
  }

  ending = try link.ending
  (ending.year, ending.loss.name)
}

fn Trial.spend_choices(
  edit self,
  edit game: Game,
  attempt: fn(Family, edit Rng) -> Choice,
  edit rng: Rng,
) {
  for _ in 0..40 {
    if game.stage != :choosing or game.choices_left() == 0 { break }
    move = Move.choose(attempt(game.valley.family, edit rng))
    if game.play(move) { @seen.add(kind_of(move)) }
  }
}

// No player here takes advice, since better advice would change no saved story. Many attempts are
// refused, so a change to what's allowed shows too.
fn any_attempt(family: Family, edit rng: Rng) -> Choice {
  person = rng.choice(residents(family))?.id else panic("nobody chooses for an empty valley")
  house = House.all[rng.below(House.all.size)]
  link = rng.choice(family.links.filter(it => it.survives() and not it.is_in_pawn()))
  match (rng.below(20), link) {
    (0, _) => :move_in(person, house)
    (1..=2, _) => :apprentice(person, house)
    (3..=5, some(known)) => :make(known.id)
    (6..=15, some(known)) => :learn(known.id, person)
    else => :marry(person, house)
  }
}

// This goes on trying when no choice is left, since a gift needs none.
fn Trial.try_keepsakes(edit self, edit game: Game, edit rng: Rng) {
  for _ in 0..30 {
    if game.stage != :choosing { break }
    choice = any_keepsake_attempt(game.valley.family, edit rng)
    (kind, why_not) = (kind_of(:choose(choice)), refusal(game.valley.family, choice))
    if game.play(:choose(choice)) {
      @seen.add(if game.choices_left() == 0 { "last {kind}" } else { kind })
    } else if why_not is some(why) {
      @seen.add("{kind} {why.name}")
    }
  }
}

// The keeper also tries things with keepsakes, including those that are elsewhere or lost.
fn any_keepsake_attempt(family: Family, edit rng: Rng) -> Choice {
  // Full shelves are rare unless it makes things eagerly.
  if rng.chance(0.4) and rng.choice(family.links.filter(it => it.is_known())) is some(known) {
    return :make(known.id)
  }

  made = family.links.filter(it => it.form.is_keepsake)
  keepsake = rng.choice(made.last_items(8)) else return any_attempt(family, edit rng)
  house = House.all[rng.below(House.all.size)]
  others = made.filter(it => it.id != keepsake.id and it.stay().place == keepsake.stay().place)
  match rng.below(40) {
    0 => :give_away(keepsake.id)
    1..=2 => :redeem(keepsake.id, house)
    3..=4 => :carry([keepsake.id], house)
    5..=6 => :carry([keepsake.id] + others.last_items(1 + rng.below(2)).map(it => it.id), house)
    7..=9 =>
      :learn(keepsake.id, rng.choice(residents(family))?.id else panic("someone is choosing"))
    10..=12 => {
      fullest = House.all.max_by(it => keepsakes(family, it).size) else house
      :redeem(rng.choice(in_pawn(family))?.id else keepsake.id, fullest)
    }
    else => any_attempt(family, edit rng)
  }
}

// Where each keepsake went and how it ended, which `retell` leaves out.
fn Trial.note_travels(edit self, family: Family) {
  for link in family.links {
    for stay in link.travels {
      @hash.add("{stay.year} {if stay.place is :shelf(house) { house.name } else { "pawnshop" }}\n")
    }

    @hash.add("{link.ending?.year else -1} {link.ending?.loss.name else ""}\n")
    if link.travels.count(it => it.place == :pawnshop) > 1 { @seen.add("pawned again") }
    if not link.travels.is_empty() { @seen.add("traveled, {link.ending?.loss.name else "kept"}") }
    for i in 1..link.travels.size {
      (was, now) = (link.travels[i - 1], link.travels[i])
      if was.place == :pawnshop and now.year == was.year + 30 { @seen.add("redeemed just in time") }
    }
  }
}

// At a return, each lesson is tried on a copy, and then a second one after it. Then some are tried
// in the game itself.
fn Trial.try_lessons(edit self, edit game: Game, edit rng: Rng) {
  if game.stage is not :gathering | :finale { return }
  for instruction in Instruction.all {
    @seen.extend(rules_in_play(game, instruction))
    var tried = copy game
    is_taken = tried.play(:teach(instruction))
    for other in Instruction.all { tried.play(:teach(other)) }
    if is_taken { @seen.add("lesson in {game.year()}") }
    @hash.add("{is_taken}\n")
    for it in tried.valley.family.links[game.valley.family.links.size..] {
      @hash.add("{it.person} {it.source else -1}\n")
    }
  }

  for _ in 0..4 {
    game.play(:teach(Instruction.all[rng.below(Instruction.all.size)]))
  }
}

// Which of a lesson's rules would have a say, if it were taken now.
fn rules_in_play(game: Game, instruction: Instruction) -> List<Text> {
  family = game.valley.family
  verdict = game.gatherings[game.gatherings.size - 1].verdicts[Int(instruction)]
  tellers =
    verdict.voices.filter(it => it.wording == verdict.agreed).map(it => family.people[it.person])
  var rules = List<Text>()
  for child in residents(family).filter(it => it.age(family.year) <= 18) {
    words = knowledge(family, child.id, instruction)?.wording
    if tellers.is_empty() or words == verdict.agreed { continue }
    ages = tellers.filter(it => it.house() == child.house()).map(it => it.age(family.year))
    eldest = ages.max() else {
      rules.push("nobody at home")
      continue
    }

    rules.extend(["child of {child.age(family.year)}", "teller of {eldest}"])
    if ages.count(it => it == eldest) > 1 { rules.push("tellers of one age") }
    if ages[0] != eldest { rules.push("eldest named later") }
    if tellers.any(it => it.age(family.year) > eldest) { rules.push("elder elsewhere") }
    if words is not none { rules.push("other words") }
    if verdict.agreed != :original { rules.push("wrong words") }
  }

  rules
}

// The teacher has the young learn and sing, so that there's something to teach at the returns.
fn any_teaching_attempt(family: Family, edit rng: Rng) -> Choice {
  person = rng.choice(residents(family).filter(it => it.age(family.year) <= 40))
    else return any_attempt(family, edit rng)
  link =
    rng.choice(family.links.filter(it => it.is_known())) else return any_attempt(family, edit rng)
  match rng.below(12) {
    0 => :apprentice(person.id, :inn)
    1 => :make(link.id)
    2..=4 => :marry(person.id, House.all[rng.below(House.all.size)])
    else => :learn(link.id, person.id)
  }
}
