import test_tabs { css, wait }
import ../fixtures { open_game }
import ../rules/game { replay }
import ../rules/playthrough { moves_until, playthrough }

with test_tabs

// Family 8 is Tabitha, 42, with Prudence, Ezra and Gideon at the farm, and Amos at the inn.

test "each house shows its own people, eldest first" {
  tab = open_game(8)
  expect tab.texts(css("#house-farm .name")) == ["Tabitha", "Prudence", "Ezra", "Gideon"]
  expect tab.texts(css("#house-inn .detail")) == ["22 sharp"]
  expect tab.texts(css(".houses h2 small"))
    == ["4 of 6 beds", "0 of 6 beds", "1 of 6 beds", "0 of 6 beds"]
  expect tab.count(css("#person-0 .token")) == 5 and tab.count(css(".houses .token")) == 5
}

test "someone who has left is named under the houses, and the cards count what she knows" {
  tab = open_game(18, moves_until(18, 1780))
  expect tab.has_text(css(".away"), "Far from home:")
    and tab.texts(css(".away > span")) == ["Mercy"]
  expect tab.count(css(".away .token")) == 3
  (alone, with_mercy) = ("Only Jethro, 28", "Only Jethro, 28 · 1 away")
  expect tab.texts(css(".ledger p")) == [with_mercy, with_mercy, with_mercy, alone, alone]
}

test "the advice does what it says, and Undo takes it back" {
  tab = open_game(8)
  expect tab.is_disabled("Turn back time")
  tab.click("Have Gideon learn the Landmark from Tabitha")
  expect tab.is_visible("Gideon, 8, restless, knows the Landmark")
  expect tab.is_visible("Tabitha told Gideon the Landmark.") and tab.is_visible("3 choices left")
  tab.click("Undo")
  expect tab.is_visible("Gideon, 8, restless, knows nothing") and tab.is_visible("4 choices left")
}

test "the comet's tail points up and away from the year beneath it" {
  (year, place) = each((1760, "22 38.0) rotate(223"), (1840, "150 31.0) rotate(217"))
  tab = open_game(8, moves_until(8, year) + [:go_on])
  expect (tab.attribute(css(".comet"), "transform") else "").starts_with("translate({place})")
}

test "an omen marks the house that it names, and no other" {
  tab = open_game(8, moves_until(8, 1880))
  expect tab.texts(css(".omen")) == ["Fever threatens everyone at the Forge."]
  expect tab.texts(css("#house-forge .threat")) == ["Fever"] and tab.count(css(".threat")) == 1

  dry = open_game(8, moves_until(8, 1800))
  house = dry.attribute(css(".houses section:has(.threat)"), "aria-label") else ""
  expect dry.texts(css(".threat")) == ["Fire risk"]
  expect dry.texts(css(".omen")) == ["Fire threatens any sampler at {house.replace("The", "the")}."]
}

test "the badges show every surviving link, and which are sung or wrong" {
  moves = playthrough(19, whimsy: 0.3)[..60]
  links = replay(19, moves).valley.family.links.filter(link => link.ending is none)
  (sung, wrong) = (links.count(it => it.form == :song), links.count(it => it.wording != :original))
  tab = open_game(19, moves)
  expect tab.count(css(".archive .token")) == links.size
  expect sung > 0 and tab.count(css(".archive .sung")) == sung
  expect wrong > 0 and tab.count(css(".archive .wrong")) == wrong
}

test "on a phone the first house is on the first screen, and the news unfolds above it" {
  set_time_limit(120s)
  year = each(1760, 1880)
  tab = open_game(8, moves_until(8, year) + [:go_on])
  tab.resize(390, 800)
  house = tab.bounding_box(css("#house-farm"))
  expect house.y + house.height <= tab.bounding_box(css(".dock")).y
  expect not tab.is_visible(css(".news"))
  tab.click(css("#unfold"))
  expect tab.is_visible(css(".news"))
  tab.click("Let ten years pass")
  expect tab.has_text(css("#unfold"), "of news") and not tab.is_visible(css(".news"))
}

test "a decade with no news says so, and so does its fold on a phone" {
  tab = open_game(3)
  tab.click("Let ten years pass")
  expect tab.texts(css(".news p")) == ["Ten quiet years."]
  tab.resize(390, 800)
  expect tab.is_visible(css("#unfold")) and tab.texts(css("#unfold small")) == ["0 pieces of news"]
}
