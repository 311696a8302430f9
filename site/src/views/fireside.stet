// What one person knows, whom they could tell, and from whom they could learn.
import icons { Icon }
import ../rules/choices { craft_of }
import ../rules/game { Game }
import ../rules/instructions { Instruction }
import ../rules/links { Form, Link }
import ../rules/lookups { knowledge, known_by, residents }
import ../rules/people { Person }
import ./offer { Offer, is_allowed }
import ./phrases { origin, wrong_mark }
import ./token { LinkToken, Token }

// Someone who knows more than this would have a wall of buttons, so their offers are unfolded one
// instruction at a time.
const most_unfolded = 2

pub view Fireside(game: Game, person: Person) {
  known = known_by(game.valley.family, person.id)

  <ul>
    for instruction in Instruction.all {
      <li id="lore-{instruction.name}">
        if knowledge(game.valley.family, person.id, instruction) is some(link) {
          if known.size > most_unfolded {
            <details name="lore" open={link.id == known[0].id}>
              <summary><Known game={game} link={link}/></summary>
              <Uses game={game} person={person} link={link}/>
            </details>
          } else {
            <Known game={game} link={link}/>
            <Uses game={game} person={person} link={link}/>
          }
        } else {
          <Unknown game={game} person={person} instruction={instruction}/>
        }
      </li>
    }
  </ul>
}

view Known(game: Game, link: Link) {
  <LinkToken link={link}/>
  <p>
    "{link.instruction.title}: “{game.valley.key_word(link)}” "
    if link.wording != :original { <b>"wrong "</b> }
    <small>{origin(game.valley, link)}</small>
  </p>
}

view Uses(game: Game, person: Person, link: Link) {
  listeners = residents(game.valley.family).filter(it => is_allowed(game, :learn(link.id, it.id)))

  <div class="offers" role="group" aria-label="The {link.instruction.title}">
    if link.wording != :original {
      <Sources game={game} person={person} instruction={link.instruction}/>
    }
    for listener in listeners.sorted_by(it => -it.born) {
      <Offer game={game} choice={:learn(link.id, listener.id)}>"Tell {listener.name}"</Offer>
    }
    if craft_of(person) is some(form) and not person.is_child(game.year()) and form != link.form {
      <Offer game={game} choice={:make(link.id)} data-tip={merits(form)}>
        <Icon name={if form == :song { icons.music } else { icons.frame }}/>"Make a {form.name}"
      </Offer>
    }
  </div>
}

view Unknown(game: Game, person: Person, instruction: Instruction) {
  <span class="faint"><Token instruction={instruction}/></span>
  <p class="muted unknown">"{instruction.title}: not known"</p>
  <div class="offers" role="group" aria-label="The {instruction.title}">
    <Sources game={game} person={person} instruction={instruction}/>
  </div>
}

view Sources(game: Game, person: Person, instruction: Instruction) {
  for source in game.valley.family.links.filter(
    it => it.instruction == instruction and it.survives()
  ) {
    if is_allowed(game, :learn(source.id, person.id)) {
      verb = if source.form.is_keepsake { "Study" } else { "Ask" }
      <Offer game={game} choice={:learn(source.id, person.id)}>
        "{verb} {game.valley.carrier(source)}{wrong_mark(source)}"
      </Offer>
    }
  }
}

pub table merits(form: Form) -> Str {
  :memory  => "Told exactly, but dies with its carrier. Grown listeners, dreamers and the old may forget."
  :song    => "Children in the house catch it by themselves, but may mishear. New music drives it out."
  :sampler => "Hangs in one house, where children may puzzle it out. Moths or fire can take it."
  :brass   => "Hangs in one house, where children may puzzle it out. It’s pawned in hard times."
}
