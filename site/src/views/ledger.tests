import test_tabs { css }
import ../fixtures { open_game }
import ../rules/game { Move }
import ../rules/playthrough { idle_until, moves_until }
import ../rules/samples { ada, ben, brass_in_pawn, brass_in_pawn_until, cora, paces, small_family }

test "the ledger counts knowers and keepsakes" with test_tabs {
  tab = open_game(8, [:go_on, :choose(:learn(1, 3)), :choose(:learn(1, 4)), :choose(:make(2))])
  alone = "Only Tabitha, 42"
  expect tab.texts(css(".ledger p")) == [alone, "3 know it", "{alone} · 1 keepsake", alone, alone]
  expect tab.count(css(".ledger .alarm")) == 4 and tab.count(css(".elegy")) == 0
}

test "the page says so when the founder dies with everything untold" with test_tabs {
  tab = open_game(8, idle_until(8, 1810))
  expect tab.texts(css(".ledger p")).all(text => text == "Lost for good")
  expect tab.has_text(css(".elegy"), "the Landmark, the Paces, the Stone, the Dial and the Knock")
}

const some_are_left = "You can turn back time, or see how much of the rest gets through."
const none_is_left = "All five are lost. You can turn back time, or follow the family to its end."

test "with all five lost the page speaks of no rest, and the years still pass" with test_tabs {
  tab = open_game(9, [:go_on, :choose(:learn(0, 2)), :wait, :wait, :wait])
  expect tab.has_text(css(".elegy"), none_is_left) and not tab.has_text(css("body"), "the rest")
  tab.click("Let ten years pass")
  expect tab.texts(css(".outlook h2")) == ["1800"]
}

test "with one lost it offers the rest" with test_tabs {
  expect open_game(291, moves_until(291, 1790)).texts(css(".elegy")) == [
    "Nobody and nothing has the Knock right any more, so the box will stay shut. {some_are_left}",
  ]
}

test "however many are lost, it offers the rest just when a card shows some" with test_tabs {
  told = each(0..=4)

  // Agnes tells her youngest this many, and dies in 1785.
  talks = List.filled_by(told, link => Move.choose(:learn(link, 4)))
  tab = open_game(9, [Move.go_on] + talks + List.filled(3, Move.wait))
  expect tab.count(css(".ledger p", text: "Lost for good")) == 5 - told
  expect tab.has_text(css(".elegy"), some_are_left) == (told > 0)
  expect tab.has_text(css(".elegy"), none_is_left) == (told == 0)
}

test "the absent and the mistaken are counted apart, and only the absent keep hope alive" {
  var family = small_family()
  family.hand_on(paces, ben, :memory)
  family.hand_on(paces, cora, :song, is_misheard: true)
  family.move(ben, none)
  family.bury(ada)
  expect summary(Valley { seed: 0, family }, standing_of(family, :paces))
    == "Nobody here · 1 away · 1 wrong"
  family.bury(ben)
  expect standing_of(family, :paces).is_lost()
}

test "an instruction that's in pawn is lost for good only when it's sold" with test_tabs {
  lost = "Lost for good"
  tab = open_game(36, brass_in_pawn)
  expect tab.texts(css(".ledger p")) == ["Nobody here · 1 at the pawnshop", lost, lost, lost, lost]
  expect tab.has_text(css(".elegy"), "has the Paces, the Stone, the Dial and the Knock right")
  later = open_game(36, brass_in_pawn_until(1860))
  expect later.texts(css(".outlook h2")) == ["1860"]
  expect later.texts(css(".ledger p")) == [lost, lost, lost, lost, lost]
}
