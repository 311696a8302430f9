import test_tabs { css }
import ../fixtures { open_game }
import ../rules/game { replay }
import ../rules/gathering { gather }
import ../rules/instructions { Instruction }
import ../rules/playthrough { moves_until }
import ../rules/samples { ada, ben, cora, landmark, small_family }

test "the portrait has everyone in the valley, and each says just what they know" with test_tabs {
  moves = moves_until(8, 1835)
  family = replay(8, moves).valley.family
  tab = open_game(8, moves)
  expect tab.is_visible("The first return") and tab.is_visible("The family has 5 of the 5 right.")
  expect tab.count(css(".sitter")) == family.people.count(person => person.whereabouts is :home(_))

  for person in family.people {
    is_here = person.whereabouts is :home(_)
    expect tab.has_text(css("figcaption"), person.name) == is_here
    for instruction in Instruction.all {
      knows = family.links.any(
        it => (it.person, it.instruction, it.ending) == (person.id, instruction, none)
      )
      expect tab.has_text(css("#verdict-{instruction.name}"), person.name) == (is_here and knows)
    }
  }
}

// A lesson goes by this order when two tellers are the same age.
test "the scene names the voices in the gathering's order, and not by age" with test_tabs {
  moves = moves_until(8, 1835)
  game = replay(8, moves)
  expect game.gatherings[0].verdicts[0].voices.map(it => game.valley.carrier(it))
    == ["Keziah", "Reuben", "Isaac", "Giles"]
  expect open_game(8, moves).texts(css("#verdict-landmark small"))
    == ["say Keziah, Reuben, Isaac and Giles."]
}

test "a return in mid-decade leads on to its end, and turning back undoes both" with test_tabs {
  tab = open_game(8, moves_until(8, 1835))
  tab.click("Go down the hill")
  expect tab.texts(css(".outlook h2")) == ["1840"]
  tab.click("Turn back time")
  expect tab.texts(css(".outlook h2")) == ["1830"]
}

test "the scene tells of an argument, a shared mistake and a silence" {
  var valley = Valley { seed: 0, family: small_family() }
  expect landmark_outcome(valley) is none
  valley.family.hand_on(landmark, ben, :song, is_misheard: true)
  expect landmark_outcome(valley) == "They argue, and settle on “well”."
  valley.family.hand_on(5, cora, :song)
  expect landmark_outcome(valley) == "They argue, and settle on “bell”. But Ada said “well”."
  valley.family.bury(ada)
  expect landmark_outcome(valley) == "Nobody doubts it. But Ada said “well”."
  expect speakers(valley, gather(valley.family).verdicts[0].voices) == "sing Ben and Cora."
  for person in [ben, cora] { valley.family.move(person, none) }
  expect landmark_outcome(valley) == "The Landmark? There is only the wind."
}

fn landmark_outcome(valley: Valley) -> Text? { outcome(valley, gather(valley.family).verdicts[0]) }

test "a portrait's caption gives each sitter's age" with test_tabs {
  moves = moves_until(8, 1835)
  tab = open_game(8, moves)
  for guest in replay(8, moves).gatherings[0].guests {
    expect tab.has_text(css("figcaption"), "{guest.name}, {1835 - guest.born}")
  }
}
