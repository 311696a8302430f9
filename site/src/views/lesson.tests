// The lesson at a return, as the page offers it, reports it and takes it back.
import test_tabs { BrowserTab, css, wait }
import ../fixtures { open_game, open_save, saved_text }
import ../rules/game { Move }
import ../rules/gathering { gather }
import ../rules/lesson { talks_on }
import ../rules/playthrough { moves_until, wild_playthrough }
import ../rules/samples { ben, landmark, small_family, someone }

with test_tabs

fn offers(tab: BrowserTab) -> List<Text> { tab.texts(css(".lesson .offer")) }

fn report(tab: BrowserTab) -> List<Text> { tab.texts(css(".lesson p")).filter(it => it != "") }

// Who said what, the verdicts, the tally and the portrait.
fn scene(tab: BrowserTab) -> List<Text> { tab.texts(css(".version, .outcome, #tally, .portrait")) }

fn take_paces_in_family_47() -> BrowserTab {
  tab = open_game(47, moves_until(47, 1835))
  tab.click("Teach Walter and Selina the Paces")
  tab
}

test "the offers name the children, and taking one leaves the rest of the scene as it was" {
  tab = open_game(47, moves_until(47, 1835))
  expect offers(tab) == [
    "Teach Walter the Landmark", "Teach Walter and Selina the Paces",
    "Teach Walter and Selina the Stone", "Teach Walter and Selina the Dial",
    "Teach Walter the Knock",
  ]
  expect report(tab) == [] and not tab.is_visible("Undo") and tab.is_visible(css("#invitation"))
  before = scene(tab)

  tab.click(css("#verdict-paces button"))
  for _ in 0..2 {
    expect report(tab) == ["Samuel taught Walter and Selina the Paces."] and offers(tab) == []
    expect tab.texts(css("#verdict-paces small")) == ["say Samuel and Jasper."]
    expect tab.is_visible("The family has 5 of the 5 right.") and scene(tab) == before
    expect tab.is_visible("Undo") and not tab.is_visible(css("#invitation"))
    tab.reload()
  }
}

test "the chronicle and Threads show the lesson as talks in the year of the return" {
  tab = take_paces_in_family_47()
  expect tab.stored(:local, "story")?.ends_with(`"wait",{"teach":"paces"}]}`) == true
  tab.click("Go down the hill")
  expect tab.texts(css(".outlook h2")) == ["1840"] and tab.is_visible("4 choices left")

  tab.click("Chronicle")
  expect tab.texts(css(".chronicle h3"))[1] == "1835"
  expect tab.texts(css(".chronicle section:nth-child(2) li"))
    .ends_with(["Samuel told Walter the Paces.", "Samuel told Selina the Paces."])

  tab.click("Threads")
  tab.click("The Paces")
  tab.click(css(".survivors button", text: "Selina"))
  steps = tab.texts(css(".chain li"))
  expect steps.map(it => Text(it.cut(' ').0)) == ["Prudence", "Enoch", "Samuel", "Selina"]
  expect steps.last() == "Selina Mill, 1835"
}

test "turning back time from 1840 leads to the gathering of 1835, and its offers" {
  tab = take_paces_in_family_47()
  tab.click("Go down the hill")
  tab.click("Turn back time")
  expect tab.is_visible("The first return") and offers(tab).size == 5 and report(tab) == []
}

test "a lesson is one step to take back, in the scene or afterward" {
  tab = open_game(94, moves_until(94, 1910))
  at_first = offers(tab)
  expect at_first.size == 5
  tab.click("Teach Norman and Vera the Knock")
  expect report(tab) == ["Herbert taught Norman and Vera the Knock."]
  tab.click("Undo")
  expect offers(tab) == at_first and report(tab) == []

  tab.click("Teach Vera the Dial")
  tab.click("Go down the hill")
  expect tab.texts(css(".outlook h2")) == ["1910"] and tab.is_visible("4 choices left")
  tab.click(css("#person-25"))
  expect tab.texts(css(".sheet h3")) == ["Vera, 8"] and tab.count(css(".sheet .unknown")) == 4
  expect tab.has_text(css("#lore-dial"), "from Herbert, 1910")

  tab.click("Turn back time")
  expect tab.is_visible("The second return") and offers(tab) == at_first
}

test "an instruction that nobody has isn't offered, and each of the others has its own teller" {
  tab = open_game(201, moves_until(201, 1910))
  expect offers(tab) == [
    "Teach Ivy and Vera the Landmark", "Teach Ivy and Vera the Paces",
    "Teach Ivy and Vera the Stone", "Teach Ivy and Vera the Dial",
  ]
  tab.click("Teach Ivy and Vera the Landmark")
  expect report(tab) == ["Ethel taught Ivy and Vera the Landmark."]
  tab.click("Undo")
  tab.click("Teach Ivy and Vera the Paces")
  expect report(tab) == ["Wilfred taught Ivy and Vera the Paces."]
}

// A save from before there were lessons.
fn open_old_save(seed: Int) -> BrowserTab {
  moves = `["go_on",{"choose":{"learn":[0,3]}},{"choose":{"apprentice":[3,"inn"]}},"wait",{"choose":{"make":5}},{"choose":{"marry":[3,"inn"]}},"wait","wait","wait","wait","wait","wait","wait"]`
  open_save("\{\"edition\":2,\"seed\":{seed},\"moves\":{moves}}")
}

test "a lesson in the wrong words can take away the last right ones" {
  tab = open_old_save(1077)
  versions: List<Text> = [
    "Begin at the old well. sings Matilda.",
    "Begin at the old bell. sings Bridget.",
    "Begin at the old wall. sings Jasper.",
  ]
  expect tab.texts(css(".version p")) == versions
  expect tab.has_text(css("#verdict-landmark"), "settle on “bell”")
  expect offers(tab) == ["Teach Jasper and Matilda the Landmark"]
  before = scene(tab)

  tab.click("Teach Jasper and Matilda the Landmark")
  expect report(tab) == ["Bridget taught Jasper and Matilda the Landmark."]
  expect tab.texts(css(".version p")) == versions and scene(tab) == before
  tab.click("Go down the hill")
  expect tab.texts(css(".outlook h2")) == ["1840"]
  expect tab.texts(css(".ledger .thread-landmark p")) == ["Lost for good"]
}

test "a lesson in the right words mends a song that had drifted" {
  tab = open_old_save(614)
  expect tab.has_text(css("#verdict-landmark"), "settle on “wall”")
  expect offers(tab) == ["Teach Walter and Alfred the Landmark"]
  tab.click("Teach Walter and Alfred the Landmark")
  expect report(tab) == ["Phoebe taught Walter and Alfred the Landmark."]
}

test "there's no offer when the only child is 4, or in 2060" {
  year = each(1835, 2060)
  tab = open_game(8, moves_until(8, year))
  expect tab.is_visible("The family has 5 of the 5 right.")
  expect tab.count(css(".lesson, #invitation, #left-out")) == 0
  expect tab.has_text(css("figcaption"), "Jemima, 4") == (year == 1835)
}

test "a return with no offer names the children whom nobody at home can teach" {
  (seed, names) = each((5, "Harriet"), (7, "Eliza, Emma and Matilda"))
  tab = open_game(seed, moves_until(seed, 1835))
  expect offers(tab) == []
  expect tab.texts(css("#left-out")) == [
    "There’s no lesson for {names}: children go without when nobody of their own house can teach them.",
  ]
}

test "a return that has offers names nobody as left out, even once they have gone" {
  tab = open_game(13, moves_until(13, 1835))
  expect offers(tab).size == 5 and tab.count(css("#left-out")) == 0
  tab.click("Teach Matilda the Landmark")
  expect offers(tab) == [] and tab.count(css("#left-out")) == 0
}

// The children of 5 to 17 at the latest gathering who didn't say some words that it agreed on.
fn children_lacking_words(game: Game) -> List<Text> {
  gathering = game.gatherings[game.gatherings.size - 1]
  gathering.guests
    .filter(guest => 5 <= gathering.year - guest.born <= 17)
    .filter(
      child => gathering.verdicts.any(
        verdict => verdict.agreed is some(words)
          and not verdict.voices.any(it => (it.person, it.wording) == (child.id, words))
      )
    )
    .map(child => child.name)
}

test "in whole games, the children who lack agreed words are named just where no lesson is offered" {
  set_time_limit(120s)
  tab = open_game(1)
  var seen = Set<Text>()
  for seed in 1..=12 {
    var game = Game(seed), moves = List<Move>()
    for move in wild_playthrough(seed, 0.3) {
      game.play(move)
      moves.push(move)
      if game.stage is not :gathering | :finale { continue }
      tab.store(:local, "story", saved_text(seed, moves))
      expect tab.texts(css(".gathering .eyebrow")) == ["{game.year()}"]
      lacking = children_lacking_words(game)
      scene_is = if game.stage == :finale {
        "last"
      } else if move is :teach(_) {
        "taught"
      } else if offers(tab).is_empty() {
        "silent"
      } else {
        "offering"
      }

      named: List<Text> = if scene_is == "silent" and not lacking.is_empty() {
        ["There’s no lesson for {in_a_list(lacking)}"]
      } else {
        []
      }

      expect tab.texts(css("#left-out")).map(it => Text(it.cut(':').0)) == named
      seen.add(if lacking.is_empty() { scene_is } else { "{scene_is}, some lacking" })
    }
  }

  for scene_is in ["last", "taught", "silent", "offering"] {
    expect seen.has("{scene_is}, some lacking")
  }

  expect seen.has("silent")
}

test "each teller has a sentence, with their own pupils" {
  var family = small_family()
  family.welcome(someone("Eve", 1752, :inn))
  family.welcome(someone("Fay", 1753, :farm))
  family.hand_on(landmark, ben, :memory)
  family.move(ben, :inn)
  talks = talks_on(family, gather(family).verdicts[0])
  expect who_taught_whom(Valley { seed: 0, family }, talks)
    == "Ada taught Cora and Fay the Landmark. Ben taught Eve the Landmark."
}

test "the offers fit a phone, and on a wide screen the portrait doesn't move when they go" {
  set_time_limit(120s)
  tab = open_game(47, moves_until(47, 1835))
  tab.resize(360, 740)
  expect not tab.overflows_horizontally(css("html"))
  tab.resize(1280, 900)
  wait(3s)
  top = tab.bounding_box(css(".portrait")).y
  tab.click("Teach Walter and Selina the Paces")
  expect tab.bounding_box(css(".portrait")).y == top
  tab.resize(360, 740)
  expect not tab.overflows_horizontally(css("html"))
}
