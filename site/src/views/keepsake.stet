// The side panel for one keepsake, with everything that the player can arrange for it.
import icons { Icon }
import ../art/buildings { Keepsake }
import ../rules/game { Game }
import ../rules/links { Link }
import ../rules/lookups { keepsakes, residents }
import ../rules/pawnshop { last_decade }
import ../rules/people { House }
import ../rules/valley { Valley }
import ./offer { Offer, is_allowed }
import ./panel { Panel }
import ./phrases { keepsake_label }
import ./token { LinkToken }

// A keepsake as it's seen in the valley, where it can be picked.
pub view KeepsakeButton(valley: Valley, link: Link, is_selected: Bool, on.select) {
  label = keepsake_label(valley, link)

  <button
    class="plain hung"
    id="keepsake-{link.id}"
    aria-pressed={is_selected}
    aria-label={label}
    data-tip={label}
    on.click={on.select()}
  >
    <Keepsake form={link.form}/><LinkToken link={link}/>
  </button>
}

pub view KeepsakePanel(game: Game, link: Link, on.close) {
  valley = game.valley

  <Panel label={valley.keepsake(link.id)} on.close={on.close()}>
    view heading() {
      <span class="emblem"><Keepsake form={link.form}/><LinkToken link={link}/></span>
      <div>
        <h3>{valley.keepsake(link.id)}</h3>
        <small id="maker">"Made by {valley.name(link.person)} in {link.year}"</small>
      </div>
    }
    <p id="words">
      <i>"“{valley.sentence(link)}”"</i>
      if link.wording != :original { " " <b>"wrong"</b> }
    </p>
    <ol id="travels" aria-label="Where it has been">
      for i, line in travels(link) key i { <li>{line}</li> }
    </ol>
    if game.choices_left() == 0 { <p id="no-choices">"No choices are left in this decade."</p> }
    if link.shelf() is some(house) {
      <Study game={game} link={link}/>
      // The ticks start afresh whenever the shelf changes.
      <Carrying
        key={(house, keepsakes(valley.family, house))}
        game={game}
        link={link}
        from={house}
      />
      <div class="offers gift">
        <Offer id="give-away" game={game} choice={:give_away(link.id)}>
          <Icon name={icons.gift}/>"Give it away"
        </Offer>
        <small>"For good. This uses no choice."</small>
      </div>
    } else {
      <Redeeming game={game} link={link}/>
    }
  </Panel>
}

// Everywhere that a keepsake has been. It was only "in" a place that it left in the same year.
fn travels(link: Link) -> List<Text> {
  stays = [link.first_stay()] + link.travels
  List.filled_by(stays.size, i => {
    place = if stays[i].place is :shelf(house) { house.title } else { "pawnshop" }
    is_brief = stays.get(i + 1)?.year == stays[i].year
    "The {place} {if is_brief { "in" } else { "from" }} {stays[i].year}"
  })
}

view Study(game: Game, link: Link) {
  students = residents(game.valley.family).filter(it => is_allowed(game, :learn(link.id, it.id)))

  <h4 class="eyebrow">"Study it"</h4>
  <div id="study" class="offers">
    for student in students.sorted_by(it => -it.born) {
      <Offer game={game} choice={:learn(link.id, student.id)}>"Teach {student.name}"</Offer>
    }
    if students.is_empty() { <p class="muted">"Nobody here can learn from it."</p> }
  </div>
}

view Carrying(game: Game, link: Link, from: House) {
  var along = Set<Int>()

  shelf = keepsakes(game.valley.family, from)
  load = shelf.map(it => it.id).filter(id => id == link.id or @along.has(id))

  <h4 class="eyebrow">"Carry it"</h4>
  for other in shelf if other.id != link.id {
    <label>
      <input
        type="checkbox"
        id="along-{other.id}"
        checked={@along.has(other.id)}
        on.change={if checked { @along.add(other.id) } else { @along.swap_remove(other.id) }}
      />
      "With {keepsake_label(game.valley, other)}"
    </label>
  }
  <div class="destinations">
    for house in House.all if house != from {
      <Offer id="carry-{house.name}" game={game} choice={:carry(load, house)}>
        "To the {house.title}"
      </Offer>
    }
  </div>
}

view Redeeming(game: Game, link: Link) {
  <h4 class="eyebrow">"Redeem it"</h4>
  <p id="deadline">
    "It teaches nobody at the pawnshop. The last decade for redeeming it is {last_decade(link)}."
  </p>
  <div class="destinations">
    for house in House.all {
      <Offer id="redeem-{house.name}" game={game} choice={:redeem(link.id, house)}>
        "To the {house.title}"
      </Offer>
    }
  </div>
}
