// The parts of the side panel that are about the decade, and not about one person.
import icons { Icon }
import ../rules/advice { advise }
import ../rules/choices { Choice }
import ../rules/family { first_year }
import ../rules/game { Game, choices_a_decade }
import ../rules/gathering { orbit_years }
import ./chronicle { Entries }
import ./double_click { pause_after_advice, play_and_pause }

pub view Outlook(game: Game) {
  omen = game.omen()
  years_to_go = orbit_years - (game.year() - first_year) % orbit_years

  <header class="outlook" aria-live="polite">
    <div>
      <h2>"{game.year()}"</h2>
      <small>"The comet returns in {years_to_go} years"</small>
    </div>
    <p>
      <i>{omen.headline}</i>
      if omen.warning() is some(warning) { " " <span class="omen">{warning}</span> }
    </p>
  </header>
}

// On a narrow screen it's folded up at first, to leave room for the houses.
pub view News(game: Game) {
  var is_unfolded = false

  is_start = game.year() == first_year
  title = if is_start { "Where to start" } else { "Since {game.year() - 10}" }

  <button
    id="unfold"
    class="plain"
    aria-expanded={@is_unfolded}
    on.click={@is_unfolded = not @is_unfolded}
  >
    <span class="eyebrow">{title}</span>
    if not is_start {
      " " <small>{game.news.size.with_noun("piece", "pieces")} " of news"</small>
    }
    <Icon name={if @is_unfolded { icons.chevron_up } else { icons.chevron_down }}/>
  </button>
  <section class="news" class.folded={not @is_unfolded}>
    <h3 class="eyebrow">{title}</h3>
    if is_start {
      <p>
        "Pick anyone in a house, and choose what they tell and to whom. The badges over their heads are what they know."
      </p>
      <p>
        "An instruction passes only under one roof. Apprenticeships and weddings carry it to the other houses."
      </p>
      <p>"Children remember best, and one carrier is never enough."</p>
    } else {
      if game.news.is_empty() { <p class="muted">"Ten quiet years."</p> }
      <Entries entries={game.news}/>
    }
  </section>
}

pub view Turn(game: Game, on.wait, on.undo) {
  action take_advice(choice: Choice) {
    skip if running

    await play_and_pause(:choose(choice), pause_after_advice)
  }

  left = game.choices_left()

  <footer class="turn">
    <div class="budget">
      <span class="candles">
        for i in 0..choices_a_decade {
          <Icon name={icons.flame} class={if i < left { "lit" } else { "spent" }}/>
        }
      </span>
      <span id="choices-left">"{left.with_noun("choice", "choices")} left"</span>
      <button
        class="ghost small"
        disabled={game.arranged.is_empty() and game.year() == first_year}
        on.click={on.undo()}
      >
        <Icon name={icons.undo_2}/>
        if game.arranged.is_empty() { "Turn back time" } else { "Undo" }
      </button>
    </div>
    <p id="latest" role="status">{game.arranged.last() else ""}</p>
    if left > 0 and advise(game.valley) is some(advice) {
      <button id="advice" on.click={take_advice(advice.choice)}>
        <Icon name={icons.lightbulb}/>{advice.text}
      </button>
    }
    <button id="wait" class="primary" on.click={on.wait()}>"Let ten years pass"</button>
  </footer>
}
