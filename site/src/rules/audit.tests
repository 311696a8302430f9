// Plays whole games, and watches every move from outside for a breach of the rules.
import ../story { Seed }
import ./family { Family }
import ./game { Game, Move, replay }
import ./gathering { Gathering, Verdict, gather }
import ./instructions { Instruction, Wording }
import ./links { Ending, Link, Loss, Place, Stay }
import ./lookups { chain, last_lost, residents }
import ./people { House, Person }
import ./playthrough { kind_of, playthrough, wild_playthrough }
import ./valley { Entry, Topic }

type Watcher {
  // Whose words for an instruction have changed, in the order in which that was seen.
  learnings: List<(Int, Instruction)> = [],
  // What has come up so far, since a check that never applied would pass too.
  seen: Set<Text> = Set(),
}

fn watch(seed: Int, moves: [Move]) -> Set<Text> {
  var game = Game(seed), watcher = Watcher { learnings: Instruction.all.map(it => (0, it)) }
  var news = List<Entry>()
  for move in moves {
    before = copy game
    expect game.play(move)
    (was, family) = (before.valley.family, game.valley.family)
    watcher.seen.add(kind_of(move))
    watcher.note_learning(was, move, family)
    audit_links(was, family)
    watcher.audit_keepsakes(was, move, family)
    watcher.audit_houses(family)
    watcher.audit_chronicle(before, game)
    watcher.audit_threads(before, game)

    if move is :teach(instruction) { watcher.audit_lesson(before, instruction, game) }
    watcher.audit_offers(game, move)

    if move == :wait { news.clear() }
    if move is :wait | :go_on {
      news.extend(game.valley.chronicle[before.valley.chronicle.size..])
    }

    expect game.news == news

    is_return = family.year != was.year and family.year is 1835 | 1910 | 1985 | 2060
    held = game.gatherings[before.gatherings.size..]
    expect game.gatherings[..before.gatherings.size] == before.gatherings
    expect held.size == Int(is_return and not residents(family).is_empty())
    for gathering in held { watcher.audit_gathering(family, gathering) }
  }

  years = game.gatherings.map(gathering => gathering.year)
  expect game.stage == :deserted or years == [1835, 1910, 1985, 2060]
  expect not game.play(:wait) and not game.play(:go_on)
  expect replay(seed, moves) == game
  watcher.seen.add(game.stage.name)
  watcher.seen
}

// Someone who has learned may since have died or left, so either side of the move will do.
fn lived_in(house: House, person: Int, before: Family, after: Family) -> Bool {
  if before.people.get(person) is some(earlier) and earlier.house() == house { return true }
  after.people[person].house() == house
    or (person >= before.people.size and not after.people[person].is_alive())
}

fn audit_links(before: Family, after: Family) {
  for link in after.links[before.links.size..] {
    source = after.links[link.source else panic("only the founder knows without being told")]
    expect link.year <= (source.ending?.year else link.year)
    expect lived_in(link.house, link.person, before, after)
    expect if source.form.is_keepsake {
      place_of(before.links[source.id]) == :shelf(link.house)
    } else {
      lived_in(link.house, source.person, before, after)
    }

    expect chain(after, link.id)[0].person == 0
  }
}

// Where a keepsake is, unless it has been lost.
fn place_of(link: Link) -> Place? {
  if link.form is :memory | :song or link.ending is not none { return none }
  link.travels.last()?.place else Place.shelf(link.house)
}

// Works out from the move alone what can have become of each keepsake.
fn Watcher.audit_keepsakes(edit self, before: Family, move: Move, after: Family) {
  for was in before.links {
    now = after.links[was.id]
    expect now == Link { ..was, travels: now.travels, ending: was.ending else now.ending }
    expect now.travels.starts_with(was.travels)
    trips = now.travels[was.travels.size..]

    match (place_of(was), move) {
      (none, _) => expect trips == []
      (_, :choose(:carry(ids, house))) if ids.has(was.id) => {
        expect trips == [Stay { year: before.year, place: :shelf(house) }] and now.ending is none
        if ids.size > 1 { @seen.add("several carried") }
      }
      (_, :choose(:redeem(id, house))) if id == was.id =>
        expect trips == [Stay { year: before.year, place: :shelf(house) }] and now.ending is none
      (_, :choose(:give_away(id))) if id == was.id => expect trips == []
        and now.ending == Ending { year: before.year, loss: :given_away }
      (_, :choose(_) | :teach(_)) => expect now == was
      (some(:pawnshop), _) => {
        due = was.travels[was.travels.size - 1].year + 30
        expect trips == []
        expect now.ending
          == if after.year > due { some(Ending { year: due, loss: :sold }) } else { none }
        if after.year > due { @seen.add("sale") }
      }
      _ if was.form == :brass => {
        expect now.ending is none and (trips == [] or trips.map(it => it.place) == [:pawnshop])
        if now.travels.count(it => it.place == :pawnshop) > 1 { @seen.add("pawned again") }
      }
      else => expect trips == [] and now.ending?.loss is none | some(:burned | :rotted)
    }
  }
}

fn Watcher.audit_houses(edit self, family: Family) {
  for house in House.all {
    people = family.people.count(it => it.whereabouts == :home(house))
    hung = family.links.filter(it => place_of(it) == :shelf(house))
    shelf = hung.size
    expect Set.of(hung.map(it => (it.form, it.instruction, it.wording))).size == shelf
    expect people <= 6 and shelf <= 3
    if people == 6 { @seen.add("full house") }
    if shelf == 3 { @seen.add("full shelf") }
  }

  expect Set.of(residents(family).map(person => person.name)).size == residents(family).size
  for person in residents(family) {
    spouse = family.people[person.spouse else continue]
    expect spouse.whereabouts == person.whereabouts or not spouse.is_alive()
  }
}

// The chronicle tells of each birth, wedding, death, journey and loss.
fn Watcher.audit_chronicle(edit self, before: Game, after: Game) {
  (were, people) = (before.valley.family.people, after.valley.family.people)
  added = after.valley.chronicle[before.valley.chronicle.size..]
  expect after.valley.chronicle[..before.valley.chronicle.size] == before.valley.chronicle

  born = people[were.size..].filter(it => it.parent is not none)
  wedded = people[were.size..].filter(it => it.parent is none)
  died = people.filter(it => not it.is_alive() and (it.id >= were.size or were[it.id].is_alive()))
  for (topic, subjects) in [(Topic.birth, born), (Topic.wedding, wedded), (Topic.death, died)] {
    entries = added.filter(entry => entry.topic == topic)
    expect entries.size == subjects.size
    expect subjects.all(person => entries.any(entry => entry.text.contains(person.name)))
  }

  for child in born {
    expect dates_of(added, "{child.name} was born").has(child.born)
  }

  for person in died {
    expect dates_of(added, "{person.name} died").any(year => person.whereabouts == :dead(year))
  }

  for person in were {
    now = people[person.id].whereabouts
    if person.whereabouts != :away and now == :away {
      expect added.any(entry => entry.text == "{person.name} left the valley.")
    } else if person.whereabouts == :away and now is :home(_) {
      expect after.year() is 1835 | 1910 | 1985 | 2060
      expect added.any(entry => entry.text.starts_with("{person.name} saw the comet"))
      @seen.add("homecoming")
    }
  }

  for (loss, words) in [
    (Loss.forgotten, " forgot "),
    (Loss.burned, "Fire took "),
    (Loss.rotted, "Moths ate "),
  ] {
    expect added.count(entry => entry.text.contains(words))
      == lost(after, loss) - lost(before, loss)
  }

  expect added.count(entry => entry.text.contains(" was pawned"))
    == pawnings(after) - pawnings(before)
  expect not added.any(entry => entry.text.contains(" sold"))
}

// The years that a reader would give to the entries that start with these words.
fn dates_of(entries: [Entry], opening: Str) -> List<Int> {
  entries.filter(it => it.text.starts_with(opening)).map(it => year_in(it.text) else it.year)
}

fn year_in(text: Str) -> Int? {
  rest = try text.cut_text(" in ").1
  (try rest.strip_suffix(".")).to_int()
}

fn lost(game: Game, loss: Loss) -> Int {
  game.valley.family.links.count(link => link.ending?.loss == loss)
}

fn pawnings(game: Game) -> Int {
  game.valley.family.links.sum(link => link.travels.count(it => it.place == :pawnshop))
}

// A thread ends with the loss that the chronicle tells of last, and goes on ending there.
fn Watcher.audit_threads(edit self, before: Game, after: Game) {
  (was, now) = (before.valley.family, after.valley.family)
  for instruction in Instruction.all {
    links = now.links.filter(it => it.instruction == instruction)
    if links.any(it => it.ending is none) { continue }
    blamed = last_lost(now, instruction) else panic("a broken thread has lost something")
    just_lost = links.filter(it => it.id >= was.links.size or was.links[it.id].ending is none)
    if just_lost.is_empty() {
      expect blamed == last_lost(was, instruction)
      continue
    }

    expect just_lost.has(blamed)
    expect when_told(after, blamed) == just_lost.map(it => when_told(after, it)).max()
    if just_lost.count(it => it.ending?.year == blamed.ending?.year) > 1 {
      @seen.add("last losses in one year")
    }
  }
}

// The year of a loss, and its place in the chronicle. A sale has none, and ends its year.
fn when_told(game: Game, link: Link) -> (Int, Int) {
  valley = game.valley
  ending = link.ending else panic("it has been lost")
  (carrier, title) = (valley.carrier(link), link.instruction.title)
  opening = match ending.loss {
    :died => "{carrier} died"
    :forgotten => "{carrier} forgot the {title}"
    :burned => "Fire took {carrier} of the {title}"
    :rotted => "Moths ate {carrier} of the {title}"
    :given_away => "{carrier} of the {title} was given away"
    :sold => return (ending.year, valley.chronicle.size)
    :replaced => panic("a move that gives someone new words breaks no thread")
  }

  place = valley.chronicle.find_last_where(
    it => it.year == ending.year and it.text.starts_with(opening) and it.text.contains(title)
  )
  (ending.year, place else panic("the chronicle tells of every other loss"))
}

fn words_of(family: Family, person: Int, instruction: Instruction) -> Wording? {
  family.links.first_where(
    it => (it.person, it.instruction, it.ending) == (person, instruction, none)
      and it.form is :memory | :song
  )?.wording
}

fn Watcher.note_learning(edit self, before: Family, move: Move, after: Family) {
  // Someone who makes a song or a keepsake had the words already.
  if move is :choose(:make(_)) { return }
  @learnings.extend(after.links[before.links.size..].map(it => (it.person, it.instruction)))
}

// Works out each verdict afresh, by asking everyone in the valley.
fn Watcher.audit_gathering(edit self, family: Family, gathering: Gathering) {
  guests = family.people.filter(it => it.whereabouts is :home(_))
  expect gathering.year == family.year and gathering.guests == guests
  expect gathering.verdicts.map(it => it.instruction) == Instruction.all

  var right = 0
  for verdict in gathering.verdicts {
    answers = guests
      .filter_map(it => (it.id, try words_of(family, it.id, verdict.instruction)))
      .sorted_by(
        ((id, _)) => @learnings.find_last_where(it => it == (id, verdict.instruction))
          else panic("they were never seen to learn it")
      )
    expect verdict.voices.size == answers.size
    expect answers.all(answer => verdict.voices.any(it => (it.person, it.wording) == answer))

    votes = Wording.all.map(wording => answers.count(it => it.1 == wording))
    winner = answers.first_where(it => votes[Int(it.1)] == votes.max())?.1
    expect verdict.agreed == winner
    if winner == :original { right += 1 }

    outcome = if winner == :original { "right" } else { "wrong" }
    is_tie = votes.count(it => it == votes.max()) > 1
    @seen.add(
      if winner is none { "silence" } else if is_tie { "{outcome} by a tie" } else { outcome }
    )
  }

  expect gathering.opens_box() == (family.year == 2060 and right == 5)
  if gathering.opens_box() { @seen.add("open box") }
}

// Works out afresh each child who would get an instruction by heart, with their teller's link.
fn pupils_of(family: Family, verdict: Verdict) -> List<(Person, Link)> {
  var pupils = List<(Person, Link)>()
  for child in residents(family) {
    if not (5 <= family.year - child.born <= 17) { continue }
    if words_of(family, child.id, verdict.instruction) == verdict.agreed { continue }
    var eldest: Link? = none, eldest_age = 9
    for voice in verdict.voices {
      teller = family.people[voice.person]
      age = family.year - teller.born
      if voice.wording == verdict.agreed and teller.house() == child.house() and age > eldest_age {
        eldest = voice
        eldest_age = age
      }
    }

    if eldest is some(voice) { pupils.push((child, voice)) }
  }

  pupils
}

// Lessons are offered just as the family arrives at one of the first three returns.
fn Watcher.audit_offers(edit self, game: Game, move: Move) {
  is_open = game.stage == :gathering and move is not :teach(_)
  for i, instruction in Instruction.all {
    pupils = if is_open {
      pupils_of(game.valley.family, gather(game.valley.family).verdicts[i])
    } else {
      []
    }

    expect game.offer(instruction).map(it => (it.child, it.source))
      == pupils.map(it => (it.0.id, it.1.id))
    if Set.of(pupils.map(it => it.1.id)).size > 1 { @seen.add("several tellers") }
  }
}

fn Watcher.audit_lesson(edit self, before: Game, instruction: Instruction, after: Game) {
  (was, now) = (before.valley.family, after.valley.family)
  var links = copy was.links, chronicle = copy before.valley.chronicle
  for (child, voice) in pupils_of(was, gather(was).verdicts[Int(instruction)]) {
    for edit link in links {
      if link.is_known() and (link.person, link.instruction) == (child.id, instruction) {
        link.ending = Ending { year: was.year, loss: :replaced }
      }
    }

    links.push(Link {
      ..voice,
      id: links.size,
      form: :memory,
      person: child.id,
      source: voice.id,
      year: was.year,
      house: child.house() else panic("they're in the valley"),
    })

    text = "{was.people[voice.person].name} told {child.name} the {instruction.title}."
    chronicle.push(Entry { year: was.year, topic: :learning, text })
    if voice.wording != :original { @seen.add("wrong lesson") }
  }

  expect now.links == links and now.people == was.people and after.valley.chronicle == chronicle
  expect after.lesson == before.offer(instruction) and after.spent == before.spent

  // Even if they were all asked again, they'd settle on the same words.
  expect gather(now).verdicts.map(it => it.agreed) == gather(was).verdicts.map(it => it.agreed)
}

test "the rules hold through whole games" {
  seed = each(0..12)
  _ = watch(seed, playthrough(seed, whimsy: 0.3))
}

test "they hold for a player who tries anything, in games that reach every limit and verdict" {
  set_time_limit(120s)
  var seen = Set<Text>()
  for seed in List.filled_by(30, i => i + 1) + [35, 79, 91] {
    whimsy = [0.2, 0.5, 1.0][seed % 3]
    for event in watch(seed, wild_playthrough(seed, whimsy)) { seen.add(event) }
  }

  // Ties are rare. If a change to the odds loses one of these, add a seed that reaches it.
  expect seen == Set<Text>.of([
    "talk", "craft", "apprenticeship", "wedding", "move", "time", "full house", "full shelf",
    "right", "wrong", "right by a tie", "wrong by a tie", "silence", "open box", "finale",
    "deserted", "homecoming", "carrying", "several carried", "redeeming", "gift", "sale",
    "pawned again", "lesson", "wrong lesson", "several tellers", "last losses in one year",
  ])
}

type Percent = Int where 0 <= it <= 100

test "they hold for any family" (seed: Seed, whimsy: Percent) {
  set_time_limit(120s)
  _ = watch(seed, wild_playthrough(seed, F64(whimsy) / 100.0))
}
