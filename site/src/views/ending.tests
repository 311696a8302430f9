import test_tabs { css }
import ../fixtures { open_game, open_screen, saved_text }
import ../rules/game { replay }
import ../rules/gathering { gather }
import ../rules/playthrough { idle_playthrough, moves_until, playthrough }
import ../rules/samples { ben, cora, dan, landmark, paces, small_family }

test "a family that has all five follows them in order, and opens the box" with test_tabs {
  tab = open_game(8, moves_until(8, 2060))
  expect tab.is_visible("The fourth return")
  tab.click("Take up the spade")
  steps = [
    ("“Begin at the old wall.”", 0),
    ("“Walk thirty paces east.”", 0),
    ("“Dig by the gray stone.”", 1),
    ("“Turn the dial to the hare.”", 1),
  ]

  for (words, boxes) in steps {
    expect tab.is_visible(words)
      and tab.count(css(".box")) == boxes
      and tab.count(css("blockquote")) == 0
    tab.click("And then?")
  }

  expect tab.count(css(".clue-wall")) == 1
    and tab.has_text(css("blockquote"), "Tabitha Quill, 1760")
  expect tab.count(css(".box .open")) == 1
  tab.click("Begin another family")
  tab.click("Leave them")
  expect tab.is_visible("Bury the box")
}

test "the letter names the gift, and under it are the carriers and the portraits" with test_tabs {
  tab = open_screen(:ending)
  expect tab.has_text(css("blockquote"), "You will find only a twist of apple pips.")
  expect tab.texts(css("blockquote + p")) == ["Her words reached the hill through 20 people."]
  tab.click("Portraits")
  expect tab.texts(css("figcaption > b:first-child"))
    == ["Oil on canvas, 1835.", "Silver print, 1910.", "Instant film, 1985.", "Light field, 2060."]
}

test "a search stops at the first instruction that nobody has" with test_tabs {
  moves = moves_until(2, 2060)
  family = replay(2, moves).valley.family
  missing = Instruction.all.first_where(
    it => not family.links.any(link => link.instruction == it and family.house_of(link) is not none)
  ) else panic("this family loses an instruction")

  tab = open_game(2, moves)
  tab.click("Take up the spade")
  for _ in 0..Int(missing) { tab.click("And then?") }
  expect tab.is_visible("Nobody knows the {missing.title}.")
  expect not tab.is_visible("And then?") and tab.count(css("blockquote")) == 0
  tab.click("Turn back time")
  expect tab.texts(css(".outlook h2")) == ["2050"]
}

test "a family can die out" with test_tabs {
  seed = List
      .filled_by(50, i => i + 1)
      .first_where(it => replay(it, idle_playthrough(it)).stage == :deserted)
    else panic("some idle family dies out")
  expect open_game(seed, idle_playthrough(seed)).is_visible("The last fire goes out.")
}

test "the carriers who are counted are those whose words arrived" {
  var family = small_family()
  family.move(dan, :farm)
  family.hand_on(landmark, ben, :memory)
  family.hand_on(5, cora, :memory)
  family.hand_on(paces, cora, :memory)
  family.hand_on(paces, dan, :song, is_misheard: true)
  family.bury(ben)
  expect carrier_count(Valley { seed: 0, family }, gather(family)) == 2
}

test "a family that has agreed on wrong words acts on them" with test_tabs {
  tab = open_game(33, playthrough(33, whimsy: 0.3))
  expect tab.has_text(css("#verdict-landmark"), "said “well”.")
  wrong = tab.count(css(".outcome.alarm"))
  expect wrong > 0 and tab.is_visible("The family has {5 - wrong} of the 5 right.")
  tab.click("Take up the spade")
  expect tab.is_visible("“Begin at the old bell.”") and tab.count(css(".clue-bell")) == 1
  expect tab.has_text(css(".step"), "the wrong end of the hill") and tab.count(css(".box")) == 0
}

test "a wrong knock leaves the box found, but shut" with test_tabs {
  tab = open_game(202, playthrough(202, whimsy: 0.3))
  tab.click("Take up the spade")
  for _ in 0..4 { tab.click("And then?") }
  expect tab.is_visible("“Knock twice on the lid.”") and tab.count(css(".box")) == 1
  expect tab.count(css("blockquote")) == 0 and tab.has_text(css("main"), "The box stays shut.")
  expect tab.count(css(".box .open")) == 0
}

test "a finished story isn't given up without asking" with test_tabs {
  tab = open_screen(:ending)
  tab.click("Begin another family")
  tab.click("Cancel")
  tab.reload()
  expect tab.is_visible("The fourth return")
}

// Family 1 brings the Knock, but not all that comes before it.
test "a search that's under way doesn't carry on with another gathering" with test_tabs {
  tab = open_screen(:ending)
  tab.store(:local, "story", saved_text(1, playthrough(1)))
  expect not tab.has_text(css("main"), "lifts the lid") and tab.is_visible("Take up the spade")
}
