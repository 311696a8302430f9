// The game that's being played, which is kept in the browser between visits.
import json { Json }
import storage
import widgets/dialog
import ./rules/game { Move, last_step, replay }

pub type Seed = Int where 1 <= it <= 9999, "Choose a number from 1 to 9999."

data Story { seed: Seed, moves: List<Move> = [] }
Story is Json

var first_seed = any_seed()
live story = storage.slot("story", Story { seed: @first_seed })

pub live current = replay(@story.value.seed, @story.value.moves)

pub fn any_seed() -> Seed { 1 + Random.below(9999) }

// If another tab has moved on from `seen`, the change was meant for a game that's gone.
fn save(seen: Story, next: Story) {
  @story.change(it => {
    if it == seen { it = copy next }
  })
}

// Until the box is buried there's nothing to lose, so there's no need to ask.
pub fn meet_family(seed: Seed) {
  if @current.stage == :prologue { save(@story.value, Story { seed }) }
}

pub action start_over() {
  skip if running

  seen = copy @story.value
  if await dialog.confirm(
    "Leave this family?",
    detail: "Its story so far will be lost.",
    accept: "Leave them",
    is_destructive: true,
  ) {
    save(seen, Story { seed: any_seed() })
  }
}

pub fn play(move: Move) {
  seen = @story.value
  save(seen, Story { ..seen, moves: seen.moves + [move] })
}

// Takes back the last choice, or the last ten years together with any gathering in them.
pub fn undo() {
  seen = @story.value
  last = last_step(seen.seed, seen.moves) else return
  save(seen, Story { ..seen, moves: seen.moves[..last] })
}
