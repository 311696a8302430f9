// The side panel for one person, with everything that the player can arrange for them.
import ../art/figure { Cameo }
import ../rules/choices { apprentice_age, companions, last_wedding_age, listening_age, telling_age }
import ../rules/game { Game }
import ../rules/newcomers { suitor }
import ../rules/people { House, Person, adult_age }
import ../rules/valley { Valley }
import ../rules/words { in_a_list }
import ./fireside { Fireside }
import ./offer { Offer }
import ./panel { Panel }
import ./phrases { kinship }

pub view Profile(game: Game, person: Person, on.close) {
  age = person.age(game.year())

  <Panel label={person.name} on.close={on.close()}>
    view heading() {
      <Cameo person={person} year={game.year()}/>
      <div>
        <h3>"{person.name}, {age}"</h3>
        <small>{kinship(game.valley, person)}</small>
      </div>
    }
    <p class="character">{character(person, game.year())}{marriage(game.valley, person)}</p>
    if age > last_wedding_age {
      <Moves game={game} person={person}/>
      <h4 class="eyebrow">"By the fire"</h4>
    }
    <Fireside game={game} person={person}/>
    if person.is_child(game.year()) {
      if age >= apprentice_age and person.trade is none {
        <Apprenticeships game={game} person={person}/>
      }
    } else if age <= last_wedding_age and person.spouse is none {
      <Suitors game={game} person={person}/>
    }
  </Panel>
}

fn character(person: Person, year: Int) -> Text {
  they = if person.sex == :female { "She" } else { "He" }
  var text = "{they} is {person.nature.name}, and {person.nature.meaning}."
  if person.trade is some(trade) {
    when = if person.is_child(year) and trade != :farmer { " from {adult_age}" } else { "" }
    text.add(" As a {trade.name}, {they.lower_ascii()} {trade.gift}{when}.")
  }

  if person.age(year) < listening_age {
    text.add(" {they} is too young to listen.")
  } else if person.age(year) < telling_age {
    text.add(" {they} can listen, but is too young to tell.")
  }

  text
}

// Someone who married in has already been introduced by their spouse's name.
fn marriage(valley: Valley, person: Person) -> Text {
  if person.parent is none { return "" }
  spouse = valley.family.people[person.spouse else return ""]
  if spouse.is_alive() { " Married to {spouse.name}." } else { " Widowed." }
}

view Apprenticeships(game: Game, person: Person) {
  <h4 class="eyebrow">"Apprentice {person.name}"</h4>
  <div class="prospects">
    for house in House.all {
      <Offer id="apprentice-{house.name}" game={game} choice={:apprentice(person.id, house)}>
        <span>
          "At the {house.title} " <small>"A {house.trade.name} {house.trade.gift}"</small>
        </span>
      </Offer>
    }
  </div>
}

view Suitors(game: Game, person: Person) {
  <h4 class="eyebrow">"Marry {person.name} to"</h4>
  <div class="prospects">
    for house in House.all {
      partner = suitor(game.valley.family, game.valley.seed, person, house)
      <Offer id="marry-{house.name}" game={game} choice={:marry(person.id, house)}>
        <Cameo person={partner} year={game.year()}/>
        <span>
          "{partner.name}, {partner.age(game.year())} "
          <small>"{partner.nature.name} {house.trade.name}, at the {house.title}"</small>
        </span>
      </Offer>
    }
  </div>
}

view Moves(game: Game, person: Person) {
  names: List<Text> = companions(game.valley.family, person.id).map(it => it.name)
  them = if person.sex == :female { "her" } else { "him" }

  <h4 class="eyebrow">"Move house"</h4>
  <p id="companions">
    if names.is_empty() {
      "{person.name} would move alone."
    } else {
      "{in_a_list(names)} would move with {them}."
    }
  </p>
  <div class="moves">
    for house in House.all if person.house() != house {
      <Offer id="move-{house.name}" game={game} choice={:move_in(person.id, house)}>
        "To the {house.title}"
      </Offer>
    }
  </div>
}
