// A button that's still there after its move would take a double click for two moves. So its action
// pauses after the move, and skips any press that comes meanwhile.
import ../rules/game { Move }
import ../session

// The second press would spend ten more years, or take the next advice unseen.
pub const pause_after_waiting = 400ms
pub const pause_after_advice = 600ms

pub fn play_and_pause(move: Move, pause: Duration) {
  session.play(move)
  await sleep(pause)
}
