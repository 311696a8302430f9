// The family and all that it has ever known. No other file can write these fields, so the rules
// that are claimed here hold whatever the player chooses and whatever the years bring.
import ./instructions { Instruction }
import ./links { Ending, Form, Link, Loss, Place, Stay, can_be_lost, founder, hangs_in, is_founded }
import ./people { House, Person, Trade, Whereabouts }

pub const first_year = 1760

// Nobody and nothing is ever removed, so an id is a position in its list.
pub type Family {
  pub readonly year: Int,
  pub readonly people: List<Person>,
  pub readonly links: List<Link>,
  // The ids of the links that have ended, in the order in which they did. Their years can't tell
  // that, since several often end in one.
  pub readonly losses: List<Int> = [],
}
  claim @people.size > founder
  claim every id, person in @people { person.id == id }
  claim every id, link in @links { link.id == id and 0 <= link.person < @people.size }
  // Every link is the founder's own, or came from an earlier link for the same instruction.
  claim every link in @links { is_founded(link, @links) }
  // The links are in the order in which they were made.
  claim every link in @links { link.year <= @year }
  claim every later in @links {
    every earlier in @links {
      if earlier.id <= later.id { earlier.year <= later.year }
    }
  }
  // Nothing was handed on after it had been lost.
  claim every link in @links {
    if link.source is some(source) and @links[source].ending is some(ending) {
      link.year <= ending.year
    }
  }
  claim every link in @links {
    if link.ending is some(ending) { can_be_lost(link.form, ending.loss) }
  }
  // The losses are just the links that have ended, once each.
  claim every id in @losses { 0 <= id < @links.size and @links[id].ending is not none }
  claim every link in @links { link.ending is none or @losses.has(link.id) }
  claim every later in 0..@losses.size {
    every earlier in 0..later { @losses[earlier] != @losses[later] }
  }
  // Only keepsakes travel, and only brass is pawned. Nothing befalls it there but a sale.
  claim every link in @links { link.travels.is_empty() or link.form is :sampler | :brass }
  claim every link in @links { link.stay().place != :pawnshop or link.form == :brass }
  claim every link in @links {
    if link.ending is some(ending) { (ending.loss == :sold) == (link.stay().place == :pawnshop) }
  }
  // The sharp never forget.
  claim every link in @links {
    if link.ending?.loss == :forgotten { @people[link.person].nature != :sharp }
  }
  // The dead know nothing.
  claim every link in @links {
    if link.is_known() { @people[link.person].is_alive() }
  }
  // Nobody knows one instruction twice over, so nobody has two votes at a gathering.
  claim every a in @links {
    every b in @links {
      if a.is_known() and b.is_known() and a.person == b.person and a.instruction == b.instruction {
        a.id == b.id
      }
    }
  }
  // A house has six beds, and room for three keepsakes. The claims spell out such numbers, so that
  // a slip in one of the code's constants is caught.
  claim every house: House { sleepers(@people, house) <= 6 }
  claim every house: House { shelved(@links, house) <= 3 }
  claim every link in @links {
    if link.source is some(source) {
      are_old_enough(@people, @links[source], link.person, link.form, link.year)
    }
  }
  // A marriage is between a woman and a man, each of whom has the other as their only spouse.
  claim every person in @people {
    if person.spouse is some(id) {
      0 <= id < @people.size and @people[id].spouse == person.id and @people[id].sex != person.sex
    }
  }
  claim every method except [hand_on] { @links.size == old @links.size }
  claim every method { continues(old self, self) }

// Whether `later` is the same family, with none of its past rewritten. The dead stay dead, a
// marriage is never replaced by another, and a link that has ended never comes back.
pub spec fn continues(earlier: Family, later: Family) -> Bool {
  earlier.year <= later.year
    and earlier.people.size <= later.people.size
    and earlier.links.size <= later.links.size
    and (every id, was in earlier.people { is_same_person(was, later.people[id]) })
    and (every id, was in earlier.links { is_same_link(was, later.links[id]) })
    and later.losses.starts_with(earlier.losses)
}

// A keepsake that survives may travel on, and is still the same keepsake.
spec fn is_same_link(was: Link, now: Link) -> Bool {
  if was.ending is not none { return now == was }
  now == Link { ..was, travels: now.travels, ending: now.ending }
    and now.travels.starts_with(was.travels)
}

spec fn is_same_person(was: Person, now: Person) -> Bool {
  now == Person {
    ..was,
    trade: now.trade,
    spouse: was.spouse else now.spouse,
    whereabouts: if was.whereabouts is :dead(_) { was.whereabouts } else { now.whereabouts },
  }
}

// A child can listen at 5, and give a talk at 10. A song can be caught from a singer of any age.
// Only the grown make keepsakes.
pub spec fn are_old_enough(
  people: [Person],
  from: Link,
  person: Int,
  form: Form,
  year: Int,
) -> Bool {
  (some(learner), some(teller)) = (people.get(person), people.get(from.person)) else return false
  is_talk = form == :memory and from.form is :memory | :song
  year - learner.born >= (if form is :sampler | :brass { 18 } else { 5 })
    and (not is_talk or year - teller.born >= 10)
}

pub spec fn sleepers(people: [Person], house: House) -> Int {
  people.count(person => person.whereabouts == :home(house))
}

pub spec fn shelved(links: [Link], house: House) -> Int {
  links.count(link => hangs_in(link, house))
}

// Whether `person` could sleep at `house`, with this many beds to spare.
pub spec fn has_room(people: [Person], house: House, person: Int, spare: Int) -> Bool {
  require 0 <= person < people.size

  sleepers(people, house) + Int(people[person].whereabouts != :home(house)) + spare <= 6
}

// The founder starts at the farm, and is the only one who knows the instructions.
pub fn Family.new(woman: Person) -> Family {
  proved require woman.spouse is none

  claim result.year == 1760
  claim result.people == [Person { ..woman, id: founder, whereabouts: :home(:farm) }]
  claim result.links.map(link => link.instruction) == Instruction.all
  claim every link in result.links { link.source is none and link.ending is none }

  Family {
    year: first_year,
    people: [Person { ..woman, id: founder, whereabouts: :home(:farm) }],
    links: Instruction.all.map(instruction => Link {
      id: Int(instruction),
      instruction,
      wording: :original,
      form: :memory,
      person: founder,
      source: none,
      year: first_year,
      house: :farm,
    }),
  }
}

// The household in which a link can be heard or seen today, if there is one.
pub fn Family.house_of(self, link: Link) -> House? {
  if not link.survives() { return none }
  if link.form.is_keepsake { link.shelf() } else { @people[link.person].house() }
}

pub fn Family.can_reach(self, person: Int, source: Int) -> Bool {
  house = @house_of(@links[source]) else return false
  @people[person].house() == house
}

// This is the only way that a link is added. `person` learns the source's instruction, or if `form`
// is a keepsake's, makes that keepsake from it. Returns false if the source is out of their reach.
pub fn Family.hand_on(
  edit self,
  source: Int,
  person: Int,
  form: Form,
  is_misheard: Bool = false,
) -> ignorable Bool {
  require 0 <= source < @links.size and 0 <= person < @people.size
  proved require are_old_enough(@people, @links[source], person, form, @year)
  proved require if form.is_keepsake and @people[person].whereabouts is :home(house) {
    shelved(@links, house) < 3
  }

  spec from = old @links[source]
  spec learner = old @people[person].whereabouts
  spec teller = old @people[from.person].whereabouts

  // It takes a surviving keepsake or a living teller, in the learner's own household.
  claim result
    == (from.ending is none and any house: House {
      learner == :home(house)
        and if from.form.is_keepsake { hangs_in(from, house) } else { teller == :home(house) }
    })

  claim if not result { identical(self, old self) }
  claim if result {
    is_handed_on(old self, source, person, form, is_misheard, self)
  }

  if not @can_reach(person, source) { return false }
  house = @people[person].house() else return false
  instruction = @links[source].instruction
  heard = @links[source].wording
  wording = if is_misheard { heard.misheard() } else { heard }

  if not form.is_keepsake {
    for edit link in @links {
      if link.is_known() and link.person == person and link.instruction == instruction {
        end_link(edit link, edit @losses, @year, :replaced)
      }
    }
  }

  @links.push(Link {
    id: @links.size,
    instruction,
    wording,
    form,
    person,
    source,
    year: @year,
    house,
  })

  true
}

// Whether `after` is `before` with one link added. A memory or a song takes the place of the
// learner's earlier version of that instruction, and nothing else changes.
pub spec fn is_handed_on(
  before: Family,
  source: Int,
  person: Int,
  form: Form,
  is_misheard: Bool,
  after: Family,
) -> Bool {
  from = before.links.get(source) else return false
  learner = before.people.get(person) else return false
  if after.links.size != before.links.size + 1 { return false }
  added = after.links[before.links.size]

  after.people == before.people
    and after.year == before.year
    and added.source == source
    and added.instruction == from.instruction
    and (added.wording == from.wording) == not is_misheard
    and added.person == person
    and added.form == form
    and added.ending is none
    and added.travels.is_empty()
    and added.year == before.year
    and learner.whereabouts == :home(added.house)
    and every id, link in before.links {
      is_replaced = form is :memory | :song
        and is_in_mind(link, person)
        and link.instruction == from.instruction
      after.links[id] == if is_replaced { ended(link, before.year, :replaced) } else { link }
    }
}

// Whether this is a memory or a song that `person` has today.
pub spec fn is_in_mind(link: Link, person: Int) -> Bool {
  link.person == person and link.form is :memory | :song and link.ending is none
}

// A link ends only once, so one that has ended already stays as it is.
pub spec fn ended(link: Link, year: Int, loss: Loss) -> Link {
  Link { ..link, ending: link.ending else Ending { year, loss } }
}

pub fn Family.lose(edit self, link: Int, loss: Loss) {
  proved require 0 <= link < @links.size and can_be_lost(@links[link].form, loss)
  proved require loss != :forgotten or @people[@links[link].person].nature != :sharp
  proved require (loss == :sold) == (@links[link].stay().place == :pawnshop)

  claim @links == (old @links).with_item_at(link, ended(old @links[link], @year, loss))
  claim @people == old @people and @year == old @year

  if @links[link].survives() { end_link(edit @links[link], edit @losses, @year, loss) }
}

// This is the only way that a link ends, so every loss is recorded.
fn end_link(edit link: Link, edit losses: List<Int>, year: Int, loss: Loss) {
  link.ending = Ending { year, loss }
  losses.push(link.id)
}

// Takes a keepsake somewhere else.
pub fn Family.take_to(edit self, link: Int, place: Place) {
  proved require 0 <= link < @links.size
  proved require @links[link].form is :sampler | :brass and @links[link].ending is none
  proved require match place {
    :shelf(house) => shelved(@links, house) < 3
    :pawnshop => @links[link].form == :brass
  }

  claim @links == (old @links).with_item_at(link, @links[link])
  claim is_taken(old @links[link], @links[link], @year, place)
  claim @people == old @people and @year == old @year

  @links[link].travels.push(Stay { year: @year, place })
}

// Whether `now` is the same keepsake, with one more stay.
pub spec fn is_taken(was: Link, now: Link, year: Int, place: Place) -> Bool {
  now == Link { ..was, travels: now.travels }
    and now.travels.size == was.travels.size + 1
    and now.travels.starts_with(was.travels)
    and now.stay() == Stay { year, place }
}

pub fn Family.bury(edit self, person: Int) {
  proved require 0 <= person < @people.size and @people[person].is_alive()

  // Only their own memories and songs die with them. The keepsakes that they made are left.
  claim @links.size == old @links.size
  claim every id, link in old @links {
    @links[id] == if is_in_mind(link, person) { ended(link, @year, :died) } else { link }
  }

  claim @people == placed(old @people, person, :dead(@year)) and @year == old @year

  for edit link in @links {
    if link.is_known() and link.person == person { end_link(edit link, edit @losses, @year, :died) }
  }

  @people[person].whereabouts = :dead(@year)
}

// Adds someone who is single, and returns their id.
pub fn Family.welcome(edit self, person: Person) -> ignorable Int {
  proved require person.spouse is none
  proved require if person.whereabouts is :home(house) { sleepers(@people, house) < 6 }

  // Nobody is born knowing an instruction.
  claim @links == old @links and every link in @links { link.person != result }
  claim result == old @people.size and @year == old @year
  claim @people == old @people + [Person { ..person, id: result }]

  @people.push(Person { ..person, id: @people.size })
  @people.size - 1
}

// Moves someone to a house, or with none, out of the valley. What they know goes with them.
pub fn Family.move(edit self, person: Int, to: House?) {
  proved require 0 <= person < @people.size and @people[person].is_alive()
  proved require if to is some(house) { has_room(@people, house, person, 0) }

  claim if to is some(house) { @people == placed(old @people, person, :home(house)) }
  claim if to is none { @people == placed(old @people, person, :away) }
  claim @links == old @links and @year == old @year

  @people[person].whereabouts = if to is some(house) { :home(house) } else { :away }
}

// The same people, with one of them somewhere else.
spec fn placed(people: [Person], person: Int, whereabouts: Whereabouts) -> [Person] {
  require 0 <= person < people.size

  people.with_item_at(person, Person { ..people[person], whereabouts })
}

pub fn Family.train(edit self, person: Int, trade: Trade) {
  claim @people == (old @people).with_item_at(person, Person { ..old @people[person], trade })
  claim @links == old @links and @year == old @year

  @people[person].trade = trade
}

// The couple live where the newcomer does.
pub fn Family.marry(edit self, person: Int, newcomer: Person) {
  proved require 0 <= person < @people.size and @people[person].is_alive()
  proved require @people[person].spouse is none and newcomer.sex != @people[person].sex
  proved require newcomer.whereabouts is :home(house) and has_room(@people, house, person, 1)

  spec id = old @people.size
  spec wedded = Person { ..old @people[person], spouse: id, whereabouts: newcomer.whereabouts }
  claim @people
    == (old @people).with_item_at(person, wedded) + [Person { ..newcomer, id, spouse: person }]
  claim @links == old @links and @year == old @year

  @move(person, newcomer.house())
  spouse = @welcome(Person { ..newcomer, spouse: none })
  @people[person].spouse = spouse
  @people[spouse].spouse = person
}

pub fn Family.grow_older(edit self, years: Size) {
  claim @year == old @year + years
  claim @links == old @links and @people == old @people

  @year += years
}
