// How a story is saved, and whether a save can be opened.
import json { Json }
import ./rules/edition { edition, edition_of }
import ./rules/game { Move }

pub type Seed = Int where 1 <= it <= 9999, "Choose a number from 1 to 9999."

pub data Story { seed: Seed, moves: List<Move> = [] }

// The first saves have no edition.
data Save { edition: Int? = none, seed: Seed, moves: List<Move> = [] }
Save is Json { is_saved = true }

// The part of a save that every edition can read, though it may not know the moves.
data Heading { edition: Int, seed: Seed }
Heading is Json { is_saved = true }

pub type Found = story(Story) | other_rules(Seed) | unreadable

pub fn write_save(story: Story) -> Text {
  json.encode(Save { edition, seed: story.seed, moves: story.moves })
}

pub fn read_save(text: Str) -> Found {
  if json.try_decode<Heading>(text) is some(heading) and heading.edition != edition {
    return :other_rules(heading.seed)
  }

  save = json.decode_strict<Save>(text) catch _ { return :unreadable }
  played_under = save.edition else edition_of(save.seed, save.moves)
  if played_under != edition { return :other_rules(save.seed) }
  :story(Story { seed: save.seed, moves: save.moves })
}
