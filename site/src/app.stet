import widgets/tooltips
import ./session
import ./views/board { Board }
import ./views/prologue { Prologue }
import ./views/reunion { Reunion }

view Page() {
  game = session.current

  match game.stage {
    :prologue => <Prologue valley={game.valley}/>
    :choosing => <Board game={game}/>
    :gathering => {
      gathering = game.gatherings.last() else return
      <Reunion valley={game.valley} gathering={gathering}>
        <button class="primary" on.click={session.play(:go_on)}>"Go down the hill"</button>
      </Reunion>
    }
    else => <h1>"{game.year()}"</h1>
  }
  <tooltips.Tooltips/>
}
