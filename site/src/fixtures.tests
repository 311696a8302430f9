// Ways for page tests to open a game that's under way.
import test_tabs { BrowserTab, css, open_tab }
import ./rules/game { Move }
import ./rules/playthrough { idle_playthrough, moves_until, playthrough }
import ./rules/samples { brass_in_pawn, family_8, song_until_1835 }
import ./story { Story, read_save, write_save }

pub fn saved_text(seed: Int, moves: [Move]) -> Text { write_save(Story { seed, moves }) }

pub fn saved_story(tab: BrowserTab) -> Story? {
  if read_save(try tab.stored(:local, "story")) is :story(story) { story } else { none }
}

pub fn open_save(text: Str) -> BrowserTab {
  tab = open_tab("/")
  tab.store(:local, "story", text)
  tab.reload()
  tab
}

pub fn open_game(seed: Int, moves: [Move] = [:go_on]) -> BrowserTab {
  open_save(saved_text(seed, moves))
}

// Shows a person's offers for an instruction, if they're folded away.
pub fn unfold(tab: BrowserTab, instruction: Str) {
  fold = css("#lore-{instruction} details:not([open]) summary")
  if tab.count(fold) > 0 { tab.click(fold) }
}

pub type Screen =
  | prologue
  | board
  | profile
  | keepsake
  | pawnshop
  | threads
  | gathering
  | offer
  | lesson
  | search
  | ending
  | deserted
  | unreadable
  | other_rules

pub fn open_screen(screen: Screen) -> BrowserTab {
  match screen {
    :prologue => open_game(8, [])
    :board => open_busy_board()
    :profile => after_clicking(open_busy_board(), [css("#person-3")])
    :threads => after_clicking(open_busy_board(), [css("#person-3"), "Threads"])
    :keepsake => after_clicking(open_game(8, family_8([:make(0), :make(1)])), [css("#keepsake-5")])
    :pawnshop => after_clicking(open_game(36, brass_in_pawn), [css("#keepsake-6")])
    :gathering => open_game(8, moves_until(8, 1835))
    :offer => open_game(614, song_until_1835)
    :lesson => open_game(614, song_until_1835 + [:teach(:landmark)])
    :search => open_search()
    :ending => after_clicking(open_search(), List.filled(4, "And then?"))
    :deserted => {
      tab = open_game(8, idle_playthrough(8))
      expect tab.is_visible("The last fire goes out.")
      tab
    }
    :unreadable => open_save("not a story")
    :other_rules => open_save(`{"edition":0,"seed":8}`)
  }
}

// There has been a talk, a craft and a wedding, and one choice is left.
fn open_busy_board() -> BrowserTab {
  open_game(8, family_8([:learn(1, 3), :make(2), :marry(2, :mill)]))
}

fn open_search() -> BrowserTab {
  after_clicking(open_game(8, playthrough(8)), ["Take up the spade"])
}

fn after_clicking(tab: BrowserTab, targets: [Text]) -> BrowserTab {
  for target in targets { tab.click(target) }
  tab
}

// A target for each button that can be pressed, apart from those that share their words.
pub fn buttons_on(screen: Screen) -> List<Text> {
  tab = open_screen(screen)
  worded = tab.texts(css("button")).map(text => css("button", text: text))
  icons = ["How to play", "Start over", "Close"].map(label => css("button[aria-label='{label}']"))
  buttons = (worded + icons).filter(it => tab.count(it) == 1 and tab.is_enabled(it))
  tab.close()
  expect not buttons.is_empty()
  buttons
}
