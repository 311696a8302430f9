// Ways for page tests to open a game that's under way.
import json
import test_tabs { BrowserTab, open_tab }
import ./rules/game { Game, Move }
import ./rules/playthrough { playthrough }

pub fn open_game(seed: Int, moves: [Move] = [:go_on]) -> BrowserTab {
  tab = open_tab("/")
  tab.store(:local, "story", "\{\"seed\":{seed},\"moves\":{json.encode(moves)}}")
  tab.reload()
  tab
}

// The moves of a player who follows the advice until a year has come.
pub fn moves_until(seed: Int, year: Int) -> List<Move> {
  var game = Game(seed), moves = List<Move>()
  for move in playthrough(seed) {
    if game.year() >= year { break }
    game.play(move)
    moves.push(move)
  }

  moves
}
