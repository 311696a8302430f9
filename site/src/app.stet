import ./session
import ./views/prologue { Prologue }

view Page() {
  game = session.current

  match game.stage {
    :prologue => <Prologue valley={game.valley}/>
    else => <h1>"{game.year()}"</h1>
  }
}
