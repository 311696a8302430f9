// The four houses, cut open to show who lives in each and what they know.
import icons { Icon }
import ../art/buildings { Roof }
import ../art/figure { Figure }
import ../rules/choices { beds }
import ../rules/lookups { emigrants, household, keepsakes, known_by }
import ../rules/omens { Omen }
import ../rules/pawnshop { in_pawn, last_decade }
import ../rules/people { House, Person, Trade }
import ../rules/valley { Valley }
import ../rules/words { in_a_list }
import ./keepsake { KeepsakeButton }
import ./phrases { holding, keepsake_label }
import ./token { LinkToken }

// Whoever or whatever has its panel open.
pub type Pick = person(Int) | keepsake(Int)

pub view Houses(valley: Valley, omen: Omen, selected: Pick?, on.select: Pick) {
  away = emigrants(valley.family)

  <div class="houses">
    for house in House.all {
      <Household
        valley={valley}
        house={house}
        omen={omen}
        selected={selected}
        on.select={on.select(value)}
      />
    }
  </div>
  <Pawnshop valley={valley} selected={selected} on.select={on.select(value)}/>
  if not away.is_empty() {
    <p class="away">
      "Far from home:"
      for person in away {
        <span>
          {person.name}
          for link in known_by(valley.family, person.id) { <LinkToken link={link}/> }
        </span>
      }
    </p>
  }
}

view Pawnshop(valley: Valley, selected: Pick?, on.select: Pick) {
  pawned = in_pawn(valley.family).sorted_by(last_decade)

  if pawned.is_empty() { return }

  <section id="pawnshop" aria-label="The pawnshop">
    <h2><Icon name={icons.store}/>"The pawnshop"</h2>
    <ul>
      for link in pawned {
        <li>
          <KeepsakeButton
            valley={valley}
            link={link}
            is_selected={selected == :keepsake(link.id)}
            on.select={on.select(:keepsake(link.id))}
          />
          <label for="keepsake-{link.id}">
            "{keepsake_label(valley, link)} "
            <small class.urgent={last_decade(link) == valley.family.year}>
              "Redeem by {last_decade(link)}"
            </small>
          </label>
        </li>
      }
    </ul>
  </section>
}

view Household(valley: Valley, house: House, omen: Omen, selected: Pick?, on.select: Pick) {
  people = household(valley.family, house).sorted_by(person => person.born)

  <section id="house-{house.name}" aria-label="The {house.title}">
    <header>
      <Roof house={house} is_lit={not people.is_empty()}/>
      <h2>"The {house.title} " <small>"{people.size} of {beds} beds"</small></h2>
    </header>
    <div class="room" class.unlit={people.is_empty()}>
      <div class="shelf">
        for link in keepsakes(valley.family, house) {
          <KeepsakeButton
            valley={valley}
            link={link}
            is_selected={selected == :keepsake(link.id)}
            on.select={on.select(:keepsake(link.id))}
          />
        }
        if omen.strikes(:fever, house) {
          <span class="threat"><Icon name={icons.thermometer}/>"Fever"</span>
        }
        if omen.strikes(:fire, house) {
          <span class="threat"><Icon name={icons.flame}/>"Fire risk"</span>
        }
      </div>
      <div class="people">
        for person in people {
          <Resident
            valley={valley}
            person={person}
            is_selected={selected == :person(person.id)}
            on.select={on.select(:person(person.id))}
          />
        }
        if people.is_empty() {
          <p>"None of the family lives here. An apprentice would become a {house.trade.name}."</p>
        }
      </div>
    </div>
  </section>
}

view Resident(valley: Valley, person: Person, is_selected: Bool, on.select) {
  year = valley.family.year
  known = known_by(valley.family, person.id)
  knows = if known.is_empty() { "nothing" } else { in_a_list(known.map(holding)) }

  <button
    class="plain resident"
    id="person-{person.id}"
    aria-pressed={is_selected}
    aria-label="{person.name}, {person.age(year)}, {person.nature.name}, knows {knows}"
    on.click={on.select()}
  >
    <span class="tokens">
      for link in known { <LinkToken link={link}/> }
    </span>
    <svg viewBox="-30 -106 60 106" aria-hidden="true"><Figure person={person} year={year}/></svg>
    if person.trade is some(trade) { <TradeSign trade={trade}/> }
    <span class="name">{person.name}</span>
    <span class="detail">"{person.age(year)} {person.nature.name}"</span>
  </button>
}

view TradeSign(trade: Trade) {
  <span class="trade" data-tip="A {trade.name}">
    match trade {
      :farmer => <Icon name={icons.wheat}/>
      :weaver => <Icon name={icons.scissors}/>
      :fiddler => <Icon name={icons.music}/>
      :smith => <Icon name={icons.hammer}/>
    }
  </span>
}
