// The game that's being played, which is kept in the browser between visits.
import json { Json }
import storage
import ./rules/game { Move, replay }

pub type Seed = Int where 1 <= it <= 9999, "Choose a number from 1 to 9999."

data Story { seed: Seed, moves: List<Move> = [] }
Story is Json

var first_seed = any_seed()
live story = storage.slot("story", Story { seed: @first_seed })

pub live current = replay(@story.value.seed, @story.value.moves)

pub fn any_seed() -> Seed { 1 + Random.below(9999) }

pub fn start(seed: Seed) { @story.set(Story { seed }) }

pub fn play(move: Move) {
  // If another tab has moved on meanwhile, this move was meant for a game that's gone.
  seen = @story.value
  @story.change(it => {
    if it == seen { it.moves.push(move) }
  })
}

// Takes back the last choice, or the last ten years together with any gathering in them.
pub fn undo() {
  seen = @story.value
  last = seen.moves.find_last_where(move => move != :go_on) else return
  @story.change(it => {
    if it == seen { it.moves.truncate(last) }
  })
}
