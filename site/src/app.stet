import widgets/tooltips
import ./session
import ./views/board { Board }
import ./views/prologue { Prologue }

view Page() {
  game = session.current

  match game.stage {
    :prologue => <Prologue valley={game.valley}/>
    :choosing => <Board game={game}/>
    else => <h1>"{game.year()}"</h1>
  }
  <tooltips.Tooltips/>
}
