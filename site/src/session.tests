// Saving a move. The session's other tests are in session_tests/, by subject.
import test_tabs { css }
import ./fixtures { open_game, saved_story, unfold }
import ./rules/instructions { Instruction }

with test_tabs

test "each kind of choice is saved and reported as it was offered, and outlasts a reload" {
  cases: List<(Int, Text, Move, Text)> = [
    (
      0,
      css("#lore-dial button", text: "Tell Ezra"),
      :choose(:learn(3, 3)),
      "Tabitha told Ezra the Dial.",
    ),
    (
      2,
      css("#lore-stone button", text: "Study Tabitha’s sampler"),
      :choose(:learn(5, 2)),
      "Prudence learned the Stone from Tabitha’s sampler.",
    ),
    (
      0,
      css("#lore-knock button", text: "Make a sampler"),
      :choose(:make(4)),
      "Tabitha made a sampler of the Knock.",
    ),
    (
      3,
      css("#apprentice-forge"),
      :choose(:apprentice(3, :forge)),
      "Ezra was apprenticed at the Forge.",
    ),
    (
      0,
      css("#move-mill"),
      :choose(:move_in(0, :mill)),
      "Tabitha, Ezra and Gideon moved to the Mill.",
    ),
    (2, css("#marry-inn"), :choose(:marry(2, :inn)), "Prudence married Silas at the Inn."),
  ]

  (person, button, move, report) = cases[each(0..6)]
  tab = open_game(8, [:go_on, :choose(:make(2))])
  tab.click(css("#person-{person}"))
  if move is :choose(:learn(source, _) | :make(source)) and person == 0 {
    unfold(tab, Instruction.all[source].name)
  }

  tab.click(button)
  expect saved_story(tab) == Story { seed: 8, moves: [:go_on, :choose(:make(2)), move] }
  tab.reload()
  expect tab.texts(css("#latest")) == [report] and tab.is_visible("2 choices left")
}
