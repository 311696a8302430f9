// The screen on which the game is played: the valley, and a side panel for the decade's choices.
import ../art/orbit { Orbit }
import ../rules/game { Game }
import ../rules/names { surname }
import ../session
import ./decade { News, Outlook, Turn }
import ./houses { Houses }

pub view Board(game: Game) {
  var selected: Int? = none

  action wait() {
    skip if running

    @selected = none
    session.play(:wait)

    // The pause keeps a double click from spending twenty years.
    await sleep(400ms)
  }

  <div class="board">
    <main>
      <header>
        <hgroup>
          <h1>"Until the Comet Returns"</h1>
          <small>"The {surname(game.valley.seed)} family, no. {game.valley.seed}"</small>
        </hgroup>
        <Orbit year={game.year()}/>
      </header>
      <Houses
        valley={game.valley}
        omen={game.omen()}
        selected={@selected}
        on.select={@selected = value}
      />
    </main>
    <aside aria-label="This decade">
      <div class="top"><Outlook game={game}/></div>
      <div class="middle"><News game={game}/></div>
      <div class="bottom"><Turn game={game} on.wait={wait()} on.undo={session.undo()}/></div>
    </aside>
  </div>
}
