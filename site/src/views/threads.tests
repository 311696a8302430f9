import test_tabs { css }
import ../fixtures { open_game, open_save }
import ../rules/game { Move, replay }
import ../rules/playthrough { idle_until, moves_until }
import ../rules/samples { brass_in_pawn, brass_in_pawn_until }

with test_tabs

// Tabitha stitches the Paces (link 5), and Ezra studies that (6) and is apprenticed at the inn. She
// tells Gideon too (7).
const opening: List<Move> = [
  :go_on, :choose(:make(1)), :choose(:learn(5, 3)), :choose(:apprentice(3, :inn)),
  :choose(:learn(1, 4)),
]

test "each surviving carrier is traced to the founder by name" {
  tab = open_game(8, opening + [:wait, :choose(:learn(6, 1))])
  tab.click("Threads")
  expect tab.texts(css(".chain li")) == ["Tabitha Farm, 1760"]
  tab.click("The Paces")
  expect tab.texts(css(".chain li"))
    == ["Tabitha Farm, 1760", "Tabitha’s sampler Farm, 1760", "Ezra Farm, 1760", "Amos Inn, 1770"]
  expect tab.texts(css("text.traced")) == ["Tabitha", "Tabitha’s sampler", "Ezra", "Amos"]

  // The chart starts at 24, and has ten units to a year.
  expect tab.attribute(css("#strand-6 line"), "x1") == "24"
    and tab.attribute(css("#strand-6 line"), "x2") == "124"
  expect tab.attribute(css("#strand-8 path"), "d") == "M118 132Q118 212 124 212"

  // In this family, neither Gideon nor the sampler lasts until 1770.
  expect tab.texts(css(".survivors button")) == ["Tabitha", "Ezra", "Amos"]
  tab.click("Ezra")
  expect tab.texts(css("text.traced")) == ["Tabitha", "Tabitha’s sampler", "Ezra"]
}

test "a broken thread ends where its last carrier did" {
  moves = idle_until(8, 1810)
  :dead(year) = replay(8, moves).valley.family.people[0].whereabouts else panic("she'd be 92")
  tab = open_game(8, moves)
  tab.click("Threads")
  expect tab.texts(css(".survivors")) == ["The thread broke in {year}, when Tabitha died."]
  expect tab.attribute(css("#strand-0 line"), "x2") == "{24 + 10 * (year - 1760)}"
}

test "a thread that ends with a sampler says whether moths or fire took it" {
  (seed, year, ending) = each(
    (37, 1790, "1790, when Agnes’s sampler was eaten by moths"),
    (17, 1810, "1805, when Dorcas’s sampler burned"),
  )
  tab = open_game(seed, idle_until(seed, year, opening: [:go_on, :choose(:make(0))]))
  tab.click("Threads")
  expect tab.texts(css(".survivors")) == ["The thread broke in {ending}."]
}

test "a thread ends with someone who forgot it after its other carrier died in that year" {
  tab = open_save(
    `{"edition":2,"seed":9,"moves":["go_on",{"choose":{"learn":[0,2]}},"wait","wait","wait"]}`
  )
  tab.click("Threads")
  expect tab.texts(css(".outlook h2")) == ["1790"]
  expect tab.texts(css(".survivors")) == ["The thread broke in 1785, when Silas forgot it."]
  expect tab.texts(css(".chain li")) == ["Agnes Farm, 1760", "Silas Farm, 1760"]
  expect tab.texts(css("text.traced")) == ["Agnes", "Silas"]
  tab.click("The Paces")
  expect tab.texts(css(".survivors")) == ["The thread broke in 1785, when Agnes died."]
}

test "of the losses in one year it's the last in the chronicle, whoever learned first" {
  (seed, year, instruction, ending) = each(
    (291, 1790, "The Knock", "1790, when Barnaby died"),
    (197, 1790, "The Knock", "1785, when Nathan forgot it"),
    (99, 1830, "The Landmark", "1825, when Gideon died"),
  )
  tab = open_game(seed, moves_until(seed, year))
  tab.click("Threads")
  tab.click(instruction)
  expect tab.texts(css(".survivors")) == ["The thread broke in {ending}."]
}

test "a thread that's in pawn breaks only when its brass is sold" {
  tab = open_game(36, brass_in_pawn)
  tab.click("Threads")
  expect tab.texts(css(".survivors button")) == ["Ezra’s brass"]
  later = open_game(36, brass_in_pawn_until(1860))
  later.click("Threads")
  expect later.texts(css(".survivors")) == ["The thread broke in 1850, when Ezra’s brass was sold."]
}
