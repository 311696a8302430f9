// Undo takes back one step, and nothing takes back more without asking.
import test_tabs { css }
import ../fixtures { Screen, buttons_on, open_game, open_screen, saved_story }
import ../rules/game { Move, replay }
import ../rules/samples { song_until_1835 }
import ./helpers { opening }

with test_tabs

test "Undo isn't spent on an impossible move in a saved game" {
  tab = open_game(8, opening + [:choose(:make(-3))])
  tab.click("Undo")
  expect tab.texts(css("#choices-left")) == ["4 choices left"]
}

fn expect_one_step_undone(seed: Int, saved: [Move]) {
  var game = replay(seed, []), undone = copy game
  for move in saved {
    before = copy game
    if game.play(move) and move != :go_on { undone = before }
  }

  // A gathering has no Undo until its lesson is taken.
  if game.stage != :choosing and game.lesson.is_empty() { return }
  tab = open_game(seed, saved)
  tab.click(css(".budget button, .lesson button"))
  expect replay(seed, saved_story(tab)?.moves else panic("the save has gone")) == undone
}

test "Undo takes back the last step that counted, whatever else was saved" (moves: List<Move>) {
  set_time_limit(120s)
  expect_one_step_undone(8, opening + moves)
}

test "a lesson is one such step, and a second one in a save is skipped" {
  afterward: List<List<Move>> = [
    [],
    [:teach(:landmark)],
    [:teach(:dial), :wait],
    [:go_on],
    [:go_on, :teach(:landmark)],
  ]
  expect_one_step_undone(614, song_until_1835 + [:teach(:landmark)] + afterward[each(0..5)])
}

test "no button on any screen takes back more than one step without asking" {
  set_time_limit(120s)

  // A notice has no steps to take back, and has said what its button will do.
  screen = each(Screen.all.filter(it => it is not :unreadable | :other_rules))
  for button in buttons_on(screen) {
    tab = open_screen(screen)
    before = saved_story(tab) else panic("the screen was opened from a save")
    tab.click(button)
    after = saved_story(tab) else panic("the save has gone")
    steps = before.moves.filter(move => move != :go_on)
    if not steps.is_empty() {
      expect after.seed == before.seed
      expect after.moves.filter(move => move != :go_on).starts_with(steps[..steps.size - 1])
    }

    tab.close()
  }
}
