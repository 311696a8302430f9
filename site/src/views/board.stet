// The screen on which the game is played: the valley, and a side panel for the decade's choices.
import ../art/orbit { Orbit }
import ../rules/game { Game }
import ../rules/lookups { residents }
import ../rules/names { surname }
import ../session
import ./archive { Archive }
import ./decade { News, Outlook, Turn }
import ./double_click { pause_after_waiting, play_and_pause }
import ./guide { Guide, StartOver }
import ./houses { Houses, Pick }
import ./keepsake { KeepsakePanel }
import ./ledger { Ledger }
import ./profile { Profile }

fn element_of(pick: Pick) -> Text {
  match pick {
    :person(id) => "person-{id}"
    :keepsake(id) => "keepsake-{id}"
  }
}

pub view Board(game: Game) {
  var selected: Pick? = none

  // Undo, a gift or a move in another tab may take away whoever or whatever was picked.
  live chosen_person = residents(game.valley.family).first_where(it => @selected == :person(it.id))
  live chosen_keepsake = game.valley.family.links.first_where(
    it => @selected == :keepsake(it.id) and it.form.is_keepsake and it.survives()
  )

  // After an Undo, that id will be given to the next newcomer or link.
  task forget_selection {
    run while @selected is not none and @chosen_person is none and @chosen_keepsake is none

    @selected = none
  }

  fn toggle(pick: Pick) {
    @selected = if @selected == pick { none } else { pick }
    Window.scroll_into_view(element_of(pick))
  }

  fn close_panel() {
    if @selected is some(pick) { Window.focus(element_of(pick)) }
    @selected = none
  }

  action wait() {
    skip if running

    @selected = none
    Window.scroll_into_view("outlook")
    await play_and_pause(:wait, pause_after_waiting)
  }

  <div class="board">
    <main>
      <header tabindex="-1" autofocus>
        <hgroup>
          <h1>"Until the Comet Returns"</h1>
          <small>"The {surname(game.valley.seed)} family, no. {game.valley.seed}"</small>
        </hgroup>
        <Orbit year={game.year()}/>
        <div class="tools"><Guide/><StartOver/></div>
      </header>
      <Ledger valley={game.valley}/>
      <Archive game={game}>
        <Houses
          valley={game.valley}
          omen={game.omen()}
          selected={@selected}
          on.select={toggle(value)}
        />
      </Archive>
    </main>
    <aside aria-label="This decade">
      <div id="outlook" class="top"><Outlook game={game}/></div>
      <div class="middle"><News key={game.year()} game={game}/></div>
      // This takes the focus when a button in it goes away.
      <div class="dock" tabindex="-1">
        if @chosen_person is some(person) {
          <div class="sheet" key={person.id}>
            <Profile game={game} person={person} on.close={close_panel()}/>
          </div>
        } else if @chosen_keepsake is some(link) {
          <div class="sheet" key={link.id}>
            <KeepsakePanel game={game} link={link} on.close={close_panel()}/>
          </div>
        }
        <Turn game={game} on.wait={wait()} on.undo={session.undo()}/>
      </div>
    </aside>
  </div>
}
