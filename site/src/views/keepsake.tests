import test_tabs { BrowserTab, css }
import ../fixtures { open_game, open_save, saved_text }
import ../rules/game { Game, Move }
import ../rules/playthrough { playthrough }
import ../rules/samples { brass_in_pawn_until, family_8 }

with test_tabs

// The ids of the keepsakes that are drawn in a house.
fn shelf(tab: BrowserTab, house: Str) -> List<Int> {
  ids = List
    .filled_by(20, id => id)
    .filter(id => tab.count(css("#house-{house} #keepsake-{id}")) > 0)
  expect tab.count(css("#house-{house} .hung")) == ids.size
  ids
}

const landmark = "Tabitha’s sampler of the Landmark"

test "a keepsake's panel gives its words, maker and travels, and is offered to each who could study it" {
  tab = open_game(8, family_8([:make(0), :learn(0, 3)]))
  tab.press_in(landmark, "enter")
  expect tab.is_focused(css(".side-panel")) and tab.texts(css(".side-panel h3")) == [landmark]
  expect tab.texts(css("#words, #maker, #travels li"))
    == ["Made by Tabitha in 1760", "“Begin at the old wall.”", "The Farm from 1760"]
  expect tab.texts(css("#study button")) == ["Teach Gideon", "Teach Prudence"]
  tab.click("Teach Prudence")
  expect tab.is_visible("Prudence learned the Landmark from Tabitha’s sampler.")
  tab.press_in(css(".side-panel"), "escape")
  expect tab.count(css(".side-panel")) == 0 and tab.is_focused(css("#keepsake-5"))
}

test "two samplers are carried together, studied in their new house, and put back by Undo" {
  tab = open_game(8, family_8([:make(0), :make(1)]))
  tab.click(css("#keepsake-5"))
  tab.click("With Tabitha’s sampler of the Paces")
  tab.click("To the Inn")
  expect tab.is_visible("1 choice left") and shelf(tab, "farm") == []
  expect tab.texts(css("#latest"))
    == ["{landmark} and Tabitha’s sampler of the Paces were carried from the Farm to the Inn."]
  expect tab.texts(css("#travels li")) == ["The Farm in 1760", "The Inn from 1760"]
  expect tab.texts(css("#study button")) == ["Teach Amos"] and not tab.is_checked(css("#along-6"))
  tab.click(css("#person-4"))
  expect tab.texts(css("#lore-landmark button, #lore-paces button"))
    == ["Ask Tabitha", "Ask Tabitha"]
  tab.click(css("#keepsake-5"))
  tab.click("Teach Amos")

  for _ in 0..2 {
    expect shelf(tab, "inn") == [5, 6]
    tab.click("Threads")
    expect tab.texts(css(".chain li"))
      == ["Tabitha Farm, 1760", "Tabitha’s sampler Farm, 1760", "Amos Inn, 1760"]
    tab.reload()
  }

  for _ in 0..2 { tab.click("Undo") }
  expect shelf(tab, "farm") == [5, 6] and tab.is_visible("2 choices left")
}

test "a keepsake is given away with no choice left, and one Undo puts it back" {
  tab = open_game(8, family_8([:make(0), :learn(5, 4), :carry([5], :inn), :make(0)]))
  tab.click(css("#keepsake-5"))
  expect tab.is_disabled("Teach Amos") and tab.is_visible("No choices are left in this decade.")
  tab.click("Give it away")
  expect tab.count(css(".side-panel")) == 0
  tab.reload()
  expect shelf(tab, "inn") == [] and tab.is_visible("Gideon, 8, restless, knows the Landmark")
  expect tab.texts(css("#latest")) == ["{landmark} was given away from the Inn."]
  tab.click("Threads")
  tab.click("Gideon")
  expect tab.texts(css(".chain li"))
    == ["Tabitha Farm, 1760", "Tabitha’s sampler Farm, 1760", "Gideon Farm, 1760"]
  tab.click("Valley")
  tab.click("Undo")
  expect shelf(tab, "inn") == [5] and tab.is_visible("0 choices left")
}

test "a gift that opens a decade is undone by itself, and not with the ten years before" {
  tab = open_game(3, [:go_on, :choose(:make(0)), :wait, :choose(:give_away(5))])
  expect tab.is_visible("4 choices left")
  tab.click("Undo")
  expect tab.texts(css(".outlook h2")) == ["1770"] and shelf(tab, "farm") == [5]
}

test "a house that can't take a keepsake says why" {
  tab = open_game(8, family_8([:make(0), :marry(2, :mill), :move_in(0, :inn)]))
  tab.click(css("#keepsake-5"))
  expect tab.is_enabled("To the Mill") and tab.is_enabled("To the Inn")
  expect tab.is_disabled(css("#carry-forge"))
    and tab.has_text(css("#carry-forge"), "nobody of 18 or over")
  expect tab.is_visible("Nobody here can learn from it.")

  twin = open_game(8, family_8([:make(0), :carry([5], :inn), :make(0)]))
  twin.click(css("#keepsake-6"))
  expect twin.is_disabled(css("#carry-inn"))
    and twin.has_text(css("#carry-inn"), "one like it is there")
}

test "a load that's too big for a shelf is refused, until one is left out" {
  moves: List<Move> = [
    :go_on, :choose(:make(0)), :choose(:make(1)), :choose(:make(2)), :wait,
    :choose(:carry([6, 7], :inn)), :choose(:make(3)), :choose(:make(4)),
  ]
  tab = open_game(8, moves)
  tab.click("Tabitha’s sampler of the Dial")
  tab.click("With Tabitha’s sampler of the Knock")
  expect tab.is_disabled(css("#carry-inn")) and tab.has_text(css("#carry-inn"), "the shelf is full")
  tab.click("With Tabitha’s sampler of the Knock")
  tab.click("To the Inn")
  expect shelf(tab, "inn").size == 3
    and shelf(tab, "farm").size == 1
    and tab.is_visible("0 choices left")
}

test "a tick or a panel that Undo has taken away doesn't come back for the next keepsake" {
  tab = open_game(8, family_8([:make(0), :make(1)]))
  is_ticked = each(true, false)
  tab.click(css(if is_ticked { "#keepsake-5" } else { "#keepsake-6" }))
  if is_ticked { tab.click(css("#along-6")) }
  tab.click("Undo")
  tab.store(:local, "story", saved_text(8, [:go_on, :choose(:make(0)), :choose(:make(2))]))
  expect shelf(tab, "farm") == [5, 6] and tab.count(css(".side-panel")) == Int(is_ticked)
  if is_ticked { expect not tab.is_checked(css("#along-6")) }
}

test "a keepsake with wrong words gives those words, and says that they're wrong" {
  for seed in 1..40 {
    var game = Game(seed)
    moves = playthrough(seed, whimsy: 0.3)
    for i, move in moves {
      game.play(move)
      link = game.valley.family.links.last() else continue
      if not link.form.is_keepsake or link.wording == :original { continue }
      tab = open_game(seed, moves[..i + 1])
      tab.click(css("#keepsake-{link.id}"))
      expect tab.texts(css("#words")) == ["“{link.instruction.sentence(link.wording, seed)}” wrong"]
      return
    }
  }

  panic("some family makes a keepsake of wrong words")
}

const brass = "Ezra’s brass of the Landmark"

test "a save from before the pawnshop opens, and its brass is redeemed and studied" {
  tab = open_save(
    `{"edition":2,"seed":36,"moves":["go_on",{"choose":{"learn":[0,3]}},{"choose":{"apprentice":[3,"forge"]}},"wait",{"choose":{"make":5}},"wait","wait","wait","wait","wait"]}`
  )
  expect tab.texts(css(".outlook h2")) == ["1820"] and tab.count(css(".houses .hung")) == 0
  expect tab.texts(css("#pawnshop li")) == ["{brass} Redeem by 1850"]
  expect tab.texts(css("#advice")) == ["Redeem {brass} to the Farm"]
  tab.click(css(".name", text: "Edmund"))
  expect tab.texts(css("#lore-landmark button")) == []
  tab.click(css("#keepsake-6"))
  expect tab.count(css("#study, #give-away")) == 0 and tab.has_text(css("#deadline"), "is 1850.")
  expect tab.is_disabled(css("#redeem-mill")) and tab.has_text(css("#redeem-mill"), "nobody of 18")
  tab.click("To the Farm")
  expect tab.texts(css("#latest")) == ["{brass} was redeemed from the pawnshop to the Farm."]
  tab.click("Teach Edmund")
  expect tab.texts(css("#travels li"))
    == ["The Forge from 1770", "The pawnshop in 1820", "The Farm from 1820"]

  tab.reload()
  expect tab.is_visible("2 choices left") and tab.count(css("#pawnshop")) == 0
  tab.click("Threads")
  expect tab.texts(css(".chain li"))
    == ["Tabitha Farm, 1760", "Ezra Farm, 1760", "Ezra’s brass Forge, 1770", "Edmund Farm, 1820"]
  tab.click("Valley")
  for _ in 0..2 { tab.click("Undo") }
  expect tab.count(css("#pawnshop li")) == 1 and tab.is_visible("4 choices left")
}

test "the pawnshop warns of a keepsake's last decade, and goes from the page once it's sold" {
  tab = open_game(36, brass_in_pawn_until(1840))
  expect tab.count(css("#pawnshop li")) == 1 and tab.count(css(".urgent")) == 0
  last = open_game(36, brass_in_pawn_until(1850))
  expect last.texts(css(".outlook h2, .urgent")) == ["Redeem by 1850", "1850"]
  last.click(css("#keepsake-6"))
  expect last.is_enabled(css("#redeem-farm"))
  last.click("Let ten years pass")
  expect last.texts(css(".outlook h2")) == ["1860"]
    and last.count(css("#pawnshop, .side-panel")) == 0
}
