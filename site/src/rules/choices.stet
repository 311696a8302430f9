// What the player can arrange, and when each is refused.
import json { Json }
import ./family { Family, continues, shelved, sleepers }
import ./links { Form, Link }
import ./lookups { household, keepsakes, knowledge }
import ./newcomers { suitor }
import ./people { House, Person, Trade }
import ./promises/choosing { are_hung, goes_with, is_carried_out, is_fair, may_carry, may_take_in }

pub const beds = 6
pub const shelf_size = 3
pub const listening_age = 5
pub const telling_age = 10
pub const apprentice_age = 8
pub const last_wedding_age = 40

// A `source` or a keepsake is the id of a link.
pub type Choice =
  | learn(source: Int, person: Int)
  | make(source: Int)
  | apprentice(person: Int, house: House)
  | marry(person: Int, house: House)
  | move_in(person: Int, house: House)
  | carry(keepsakes: List<Int>, house: House)
  | redeem(keepsake: Int, house: House)
  | give_away(keepsake: Int)

pub Choice is Json

// How many of the decade's choices it uses.
pub fn Choice.cost(self) -> Int {
  if self is :give_away(_) { 0 } else { 1 }
}

// What came of a choice. It keeps what the family no longer shows afterward, such as who came along
// on a move, or which shelf a keepsake left.
pub type Deed =
  | learned(source: Int, person: Int)
  | made(link: Int)
  | apprenticed(person: Int, house: House)
  | married(person: Int, spouse: Int, house: House)
  | moved(person: Int, along: List<Person>, house: House)
  | carried(keepsakes: List<Int>, from: House, to: House)
  | redeemed(keepsake: Int, house: House)
  | gave_away(keepsake: Int, from: House)

pub table Refusal | reason: Str {
  gone            | "not in the valley"
  apart           | "lives in another house"
  too_young       | "too young"
  too_old         | "too old"
  knows_it        | "knows it already"
  no_craft        | "has no craft"
  made_already    | "made already"
  shelf_full      | "the shelf is full"
  has_trade       | "has a trade"
  married         | "has married"
  at_home         | "lives here"
  no_bed          | "not enough beds"
  not_on_shelf    | "not on the shelf"
  not_in_pawn     | "not at the pawnshop"
  hangs_here      | "hangs here"
  no_grown_up     | "nobody of 18 or over lives there"
  one_like_it     | "one like it is there"
}

pub table craft(trade: Trade) -> Form? {
  :farmer  => none
  :weaver  => :sampler
  :fiddler => :song
  :smith   => :brass
}

// Why a choice can't be made today, or none if it can.
pub fn refusal(family: Family, choice: Choice) -> Refusal? {
  claim (result is none) == is_fair(family, choice)

  match choice {
    :learn(source, person) => check_learning(family, source, person)
    :make(source) => check_craft(family, source)
    :apprentice(person, house) => check_apprenticeship(family, person, house)
    :marry(person, house) => check_wedding(family, person, house)
    :move_in(person, house) => check_move(family, person, house)
    :carry(ids, house) => check_carrying(family, ids, house)
    :redeem(keepsake, house) => check_redeeming(family, keepsake, house)
    :give_away(keepsake) => _ = shelf_of(family, keepsake)
  } catch why {
    return why
  }

  none
}

pub fn carry_out(edit family: Family, seed: Int, choice: Choice) -> ignorable Deed {
  claim succeeds == is_fair(old family, choice)
  claim if fails { identical(family, old family) }
  claim if succeeds { is_carried_out(old family, choice, family) }
  claim continues(old family, family)

  if refusal(family, choice) is some(why) { fail why }

  match choice {
    :learn(source, person) => {
      family.hand_on(source, person, :memory)
      :learned(source, person)
    }
    :make(source) => {
      maker = family.people[family.links[source].person]
      family.hand_on(source, maker.id, craft_of(maker) else fail Refusal.no_craft)
      :made(family.links.size - 1)
    }
    :apprentice(person, house) => {
      family.move(person, house)
      family.train(person, house.trade)
      :apprenticed(person, house)
    }
    :marry(person, house) => {
      family.marry(person, suitor(family, seed, family.people[person], house))
      :married(person, family.people.size - 1, house)
    }
    :move_in(person, house) => :moved(person, move_house(edit family, person, house), house)
    :carry(ids, house) => {
      from = shelf_of(family, ids[0])
      hang(edit family, ids, house)
      :carried(ids, from, house)
    }
    :redeem(keepsake, house) => {
      family.take_to(keepsake, :shelf(house))
      :redeemed(keepsake, house)
    }
    :give_away(keepsake) => {
      from = shelf_of(family, keepsake)
      family.lose(keepsake, :given_away)
      :gave_away(keepsake, from)
    }
  }
}

fn hang(edit family: Family, ids: [Int], house: House) {
  proved require may_carry(family, ids, house)

  claim are_hung(old family, ids, house, family) and continues(old family, family)

  for done, id in ids {
    invariant are_hung(old family, ids[..done], house, family)
    invariant shelved(family.links, house) + ids.size - done <= 3

    family.take_to(id, :shelf(house))
  }
}

// Returns those who went along.
fn move_house(edit family: Family, person: Int, house: House) -> List<Person> {
  proved require is_fair(family, :move_in(person, house))

  claim is_carried_out(old family, :move_in(person, house), family)
  claim result == companions(old family, person)

  along = companions(family, person)
  family.move(person, house)
  for done, companion in along {
    invariant sleepers(family.people, house) + along.size - done <= 6
    invariant every id, was in old family.people {
      has_gone = id == person or along[..done].has(was)
      family.people[id] == if has_gone { Person { ..was, whereabouts: :home(house) } } else { was }
    }

    family.move(companion.id, house)
  }

  along
}

pub fn craft_of(person: Person) -> Form? { craft(try person.trade) }

pub fn free_beds(family: Family, house: House) -> Int { beds - household(family, house).size }

fn check_learning(family: Family, source: Int, person: Int) {
  link = link_in_valley(family, source)
  learner = resident(family, person)
  if not family.can_reach(person, source) { fail Refusal.apart }
  if knowledge(family, person, link.instruction)?.wording == link.wording { fail Refusal.knows_it }
  if learner.age(family.year) < listening_age { fail Refusal.too_young }
  if link.is_known() and family.people[link.person].age(family.year) < telling_age {
    fail Refusal.too_young
  }
}

fn check_craft(family: Family, source: Int) {
  link = link_in_valley(family, source)
  if link.form.is_keepsake { fail Refusal.made_already }
  maker = resident(family, link.person)
  form = craft_of(maker) else fail Refusal.no_craft
  if maker.is_child(family.year) { fail Refusal.too_young }
  if form == link.form { fail Refusal.made_already }

  if form.is_keepsake and maker.house() is some(house) {
    shelf = keepsakes(family, house)
    if holds_one_like(shelf, link, form) { fail Refusal.made_already }
    if shelf.size >= shelf_size { fail Refusal.shelf_full }
  }
}

fn check_apprenticeship(family: Family, person: Int, house: House) {
  child = resident(family, person)
  if child.trade is not none { fail Refusal.has_trade }
  if child.age(family.year) < apprentice_age { fail Refusal.too_young }
  if not child.is_child(family.year) { fail Refusal.too_old }
  if child.house() != house and free_beds(family, house) < 1 { fail Refusal.no_bed }
}

fn check_wedding(family: Family, person: Int, house: House) {
  single = resident(family, person)
  if single.spouse is not none { fail Refusal.married }
  if single.is_child(family.year) { fail Refusal.too_young }
  if single.age(family.year) > last_wedding_age { fail Refusal.too_old }
  arrivals = if single.house() == house { 1 } else { 2 }
  if free_beds(family, house) < arrivals { fail Refusal.no_bed }
}

// The young change houses by apprenticeship or marriage. Their elders can simply move in with kin.
fn check_move(family: Family, person: Int, house: House) {
  elder = resident(family, person)
  if elder.age(family.year) <= last_wedding_age { fail Refusal.too_young }
  if elder.house() == house { fail Refusal.at_home }
  if free_beds(family, house) < 1 + companions(family, person).size { fail Refusal.no_bed }
}

fn check_carrying(family: Family, ids: [Int], house: House) {
  claim succeeds == may_carry(family, ids, house)

  from = shelf_of(family, ids.first() else fail Refusal.not_on_shelf)
  for i, id in ids {
    if shelf_of(family, id) != from or ids[..i].has(id) { fail Refusal.not_on_shelf }
  }

  if from == house { fail Refusal.hangs_here }
  check_new_home(family, ids, house)
}

fn check_redeeming(family: Family, keepsake: Int, house: House) {
  if family.links.get(keepsake)?.is_in_pawn() != true { fail Refusal.not_in_pawn }
  check_new_home(family, [keepsake], house)
}

// A house has to be able to take in all of these keepsakes.
fn check_new_home(family: Family, ids: [Int], house: House) {
  proved require every id in ids { 0 <= id < family.links.size }

  claim succeeds == may_take_in(family, ids, house)

  if household(family, house).all(it => it.is_child(family.year)) { fail Refusal.no_grown_up }
  shelf = keepsakes(family, house)
  if ids.any(id => holds_one_like(shelf, family.links[id], family.links[id].form)) {
    fail Refusal.one_like_it
  }

  if shelf.size + ids.size > shelf_size { fail Refusal.shelf_full }
}

fn holds_one_like(shelf: [Link], link: Link, form: Form) -> Bool {
  shelf.any(it => (it.instruction, it.wording, it.form) == (link.instruction, link.wording, form))
}

// Whom someone would bring if they moved house: a living spouse, and the couple's children who are
// still at home and have no trade.
pub fn companions(family: Family, person: Int) -> List<Person> {
  claim if family.people.get(person) is some(mover) {
    result == family.people.filter(it => goes_with(family, mover, it))
      and result.size == family.people.count(it => goes_with(family, mover, it))
  }

  elder = family.people.get(person) else return []
  family.people.filter(other => {
    is_theirs = other.parent is some(parent) and (parent == person or parent == elder.spouse)
    is_dependent = other.is_child(family.year) and other.trade is none
    (other.id == elder.spouse and other.is_alive())
      or (is_theirs and is_dependent and other.whereabouts == elder.whereabouts)
  })
}

// An id may come from a saved game, so it isn't taken on trust.
fn resident(family: Family, id: Int) -> Person {
  person = family.people.get(id) else fail Refusal.gone
  if person.house() is none { fail Refusal.gone }
  person
}

fn link_in_valley(family: Family, id: Int) -> Link {
  link = family.links.get(id) else fail Refusal.gone
  if family.house_of(link) is none { fail Refusal.gone }
  link
}

fn shelf_of(family: Family, id: Int) -> House {
  family.links.get(id)?.shelf() else fail Refusal.not_on_shelf
}
