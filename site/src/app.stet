// Chooses the screen for the stage that the game has reached.
import widgets/dialog
import widgets/tooltips
import ./rules/game { Game }
import ./rules/gathering { Gathering }
import ./session
import ./story { read_save }
import ./views/board { Board }
import ./views/ending { Deserted, Finale }
import ./views/gathering_scene { GatheringScene }
import ./views/notice { Notice }
import ./views/prologue { Prologue }

// A save that can't be read is replaced only once it has been kept, or the player has agreed.
claim before session.save(seen, _) {
  read_save(seen) != :unreadable
    or Storage.set(:local, "story.unread", seen) returned true
    or dialog.confirm returned true
}

claim never uses Storage.set except [session.save, session.keep_unread]

view Page() {
  if session.current is some(game) { <Stage game={game}/> } else { <Notice/> }
  <dialog.ConfirmDialog/>
  <tooltips.Tooltips/>
}

view Stage(game: Game) {
  latest: read Gathering? = game.gatherings.last()

  // Another tab may swap the game, so each screen that has vars is keyed by what they are about.
  match (game.stage, latest) {
    (:prologue, _) => <Prologue valley={game.valley}/>
    (:choosing, _) => <Board key={game.valley.seed} game={game}/>
    (:gathering, some(gathering)) => {
      <GatheringScene game={game} gathering={gathering}>
        <button class="primary" on.click={session.play(:go_on)}>"Go down the hill"</button>
      </GatheringScene>
    }
    (:finale, some(gathering)) => <Finale key={gathering} game={game} gathering={gathering}/>
    else => <Deserted key={game.valley.seed} game={game}/>
  }
}
