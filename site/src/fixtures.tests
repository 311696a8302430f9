// Ways for page tests to open a game that's under way.
import test_tabs { BrowserTab, css, open_tab }
import ./rules/game { Game, Move }
import ./rules/playthrough { playthrough }
import ./rules/samples { brass_in_pawn, song_until_1835 }
import ./story { Story, write_save }

pub fn saved_text(seed: Int, moves: [Move]) -> Text { write_save(Story { seed, moves }) }

pub fn open_save(text: Str) -> BrowserTab {
  tab = open_tab("/")
  tab.store(:local, "story", text)
  tab.reload()
  tab
}

pub fn open_game(seed: Int, moves: [Move] = [:go_on]) -> BrowserTab {
  open_save(saved_text(seed, moves))
}

// Shows a person's offers for an instruction, if they're folded away.
pub fn unfold(tab: BrowserTab, instruction: Str) {
  fold = css("#lore-{instruction} details:not([open]) summary")
  if tab.count(fold) > 0 { tab.click(fold) }
}

// The moves of a player who follows the advice until a year has come.
pub fn moves_until(seed: Int, year: Int) -> List<Move> {
  var game = Game(seed), moves = List<Move>()
  for move in playthrough(seed) {
    if game.year() >= year { break }
    game.play(move)
    moves.push(move)
  }

  moves
}

// The moves of a player who arranges nothing.
fn idle_moves(seed: Int) -> List<Move> {
  var game = Game(seed), moves = List<Move>()
  loop {
    move: Move = if game.stage == :choosing { :wait } else { :go_on }
    if not game.play(move) { return moves }
    moves.push(move)
  }
}

pub type Screen =
  | prologue
  | board
  | profile
  | keepsake
  | pawnshop
  | threads
  | gathering
  | offer
  | lesson
  | search
  | ending
  | deserted
  | unreadable
  | other_rules

pub fn open_screen(screen: Screen) -> BrowserTab {
  tab = match screen {
    :prologue => open_game(8, [])
    :board | :profile | :threads =>
      open_game(8, [:go_on, :choose(:learn(1, 3)), :choose(:make(2)), :choose(:marry(2, :mill))])
    :keepsake => open_game(8, [:go_on, :choose(:make(0)), :choose(:make(1))])
    :pawnshop => open_game(36, brass_in_pawn)
    :gathering => open_game(8, moves_until(8, 1835))
    :offer => open_game(614, song_until_1835)
    :lesson => open_game(614, song_until_1835 + [:teach(:landmark)])
    :search | :ending => open_game(8, playthrough(8))
    :deserted => open_game(8, idle_moves(8))
    :unreadable => open_save("not a story")
    :other_rules => open_save(`{"edition":0,"seed":8}`)
  }

  if screen is :profile | :threads { tab.click(css("#person-3")) }
  if screen == :keepsake { tab.click(css("#keepsake-5")) }
  if screen == :pawnshop { tab.click(css("#keepsake-6")) }
  if screen == :threads { tab.click("Threads") }
  if screen is :search | :ending { tab.click("Take up the spade") }
  if screen == :ending {
    for _ in 0..4 { tab.click("And then?") }
  }

  if screen == :deserted { expect tab.is_visible("The last fire goes out.") }
  tab
}

// A target for each button that can be pressed, apart from those that share their words.
pub fn buttons_on(screen: Screen) -> List<Text> {
  tab = open_screen(screen)
  worded = tab.texts(css("button")).map(text => css("button", text: text))
  icons = ["How to play", "Start over", "Close"].map(label => css("button[aria-label='{label}']"))
  buttons = (worded + icons).filter(it => tab.count(it) == 1 and tab.is_enabled(it))
  tab.close()
  expect not buttons.is_empty()
  buttons
}
