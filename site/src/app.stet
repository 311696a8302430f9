// Chooses the screen for the stage that the game has reached.
import widgets/dialog
import widgets/tooltips
import ./rules/gathering { Gathering }
import ./session
import ./views/board { Board }
import ./views/ending { Deserted, Finale }
import ./views/prologue { Prologue }
import ./views/reunion { Reunion }

view Page() {
  game = session.current
  latest: read Gathering? = game.gatherings.last()

  match (game.stage, latest) {
    (:prologue, _) => <Prologue valley={game.valley}/>
    (:choosing, _) => <Board game={game}/>
    (:gathering, some(gathering)) => {
      <Reunion valley={game.valley} gathering={gathering}>
        <button class="primary" on.click={session.play(:go_on)}>"Go down the hill"</button>
      </Reunion>
    }
    (:finale, some(gathering)) => <Finale game={game} gathering={gathering}/>
    else => <Deserted game={game}/>
  }
  <dialog.ConfirmDialog/>
  <tooltips.Tooltips/>
}
