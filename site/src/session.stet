// The game that's being played, which is kept in the browser between visits.
import storage
import widgets/dialog
import ./rules/game { Game, Move, last_step, replay }
import ./story { Seed, Story, read_save, write_save }

var first_seed = any_seed()

// The slot holds the text just as it was saved. One that held a Story would put its default in the
// place of a save that it couldn't read, and the next click would replace that.
live slot = storage.slot(
  "story",
  write_save(Story { seed: @first_seed }),
  from_text: any_text,
  to_text: same_text,
)

fn any_text(text: Str) -> Text? { text }
fn same_text(text: Text) -> Text { text }

pub live found = read_save(@slot.value)

// There's no game while the save is one that can't be opened.
pub live current: Game? = if @found is :story(story) {
  replay(story.seed, story.moves)
} else {
  none
}

pub fn any_seed() -> Seed { 1 + Random.below(9999) }

// If another tab has moved on from `seen`, the change was meant for a game that's gone.
fn save(seen: Str, next: Story) {
  text = write_save(next)
  @slot.change(it => {
    if it == seen { it = copy text }
  })
}

// Until the box is buried there's nothing to lose, so there's no need to ask.
pub fn meet_family(seed: Seed) {
  if @current?.stage == :prologue { save(@slot.value, Story { seed }) }
}

pub action start_over() {
  skip if running

  seen = copy @slot.value
  if await dialog.confirm(
    "Leave this family?",
    detail: "Its story so far will be lost.",
    accept: "Leave them",
    is_destructive: true,
  ) {
    save(seen, Story { seed: any_seed() })
  }
}

// Gives up a save that can't be opened.
pub action begin_again() {
  skip if running

  // A tab that's behind mustn't keep its old text in place of a later one.
  seen = copy @slot.value
  @slot.read_again()
  if @slot.value != seen { return }

  match read_save(seen) {
    :other_rules(seed) => save(seen, Story { seed })
    :unreadable => await replace_unreadable(seen)
    :story(_) => {}
  }
}

fn replace_unreadable(text: Str) {
  is_kept = keep_unread(text)
  if not is_kept {
    // A full browser shouldn't keep the player from playing.
    is_agreed = await dialog.confirm(
      "The old text can’t be kept.",
      detail: "This browser has no room for a copy of your saved story. Give it up for good, and begin again?",
      accept: "Give it up",
      is_destructive: true,
    )
    if not is_agreed { return }
  }

  save(text, Story { seed: any_seed() })
}

// Someone may yet mend it by hand. Returns false if there's no room.
fn keep_unread(text: Str) -> Bool { Storage.set(:local, "story.unread", text) }

pub fn play(move: Move) {
  :story(story) = @found else return
  save(@slot.value, Story { ..story, moves: story.moves + [move] })
}

// Takes back the last choice or lesson, or the last ten years together with any gathering in them.
pub fn undo() {
  :story(story) = @found else return
  last = last_step(story.seed, story.moves) else return
  save(@slot.value, Story { ..story, moves: story.moves[..last] })
}
