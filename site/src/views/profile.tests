import test_tabs { BrowserTab, css }
import ../fixtures { open_game, saved_text, unfold }
import ../rules/playthrough { playthrough }
import ../rules/samples { song_at_the_inn }

with test_tabs

const tabitha = "#person-0"
const amos = "#person-1"
const prudence = "#person-2"
const ezra = "#person-3"
const gideon = "#person-4"

fn offers(tab: BrowserTab, instruction: Str) -> List<Text> {
  unfold(tab, instruction)
  tab.texts(css("#lore-{instruction} button"))
}

fn choose(tab: BrowserTab, instruction: Str, label: Str) {
  unfold(tab, instruction)
  tab.click(css("#lore-{instruction} button", text: label))
}

test "a child's panel gives his nature, then any trade, and then what he's too young for" {
  nature = "He is restless, and is apt to leave unless married."
  youth = "He can listen, but is too young to tell."
  tab = open_game(8)
  tab.click(css(gideon))
  expect tab.texts(css(".character")) == ["{nature} {youth}"]
  tab.click(css("#apprentice-forge"))
  expect tab.texts(css(".character"))
    == ["{nature} As a smith, he can engrave brass from 18. {youth}"]
}

test "a teller is offered only their own household, and each listener once" {
  tab = open_game(8)
  tab.click(css(tabitha))
  expect offers(tab, "dial") == ["Tell Gideon", "Tell Ezra", "Tell Prudence", "Make a sampler"]
  choose(tab, "dial", "Tell Ezra")
  expect offers(tab, "dial") == ["Tell Gideon", "Tell Prudence", "Make a sampler"]
  tab.click("Ezra, 13, sharp, knows the Dial")
  expect tab.texts(css("#lore-dial p")) == ["Dial: “hare” from Tabitha, 1760"]
  tab.click(css(amos))
  expect offers(tab, "dial").is_empty()
}

test "an apprentice carries an instruction to the fiddler, who makes a song of it" {
  tab = open_game(8)
  tab.click(css(ezra))
  choose(tab, "paces", "Ask Tabitha")
  tab.click(css("#apprentice-inn"))
  expect tab.texts(css("#house-inn .name")) == ["Amos", "Ezra"]
  choose(tab, "paces", "Tell Amos")
  tab.click(css(amos))
  choose(tab, "paces", "Make a song")
  expect tab.is_visible("Amos, 22, sharp, knows the Paces as a song")

  // That was the decade's last choice.
  tab.click(css(tabitha))
  unfold(tab, "dial")
  expect tab.is_disabled(css("#lore-dial button", text: "Tell Gideon"))
}

test "words are marked as the founder's own, as someone's telling, or as set to music" {
  tab = open_game(8)
  tab.click(css(tabitha))
  expect tab.texts(css("#lore-landmark p small")) == ["her own words"]
  tab.click(css(ezra))
  choose(tab, "paces", "Ask Tabitha")
  tab.click(css("#apprentice-inn"))
  choose(tab, "paces", "Tell Amos")
  tab.click(css(amos))
  expect tab.texts(css("#lore-paces p small")) == ["from Ezra, 1760"]
  choose(tab, "paces", "Make a song")
  expect tab.texts(css("#lore-paces p small")) == ["set to music in 1760"]

  tab.click("Threads")
  tab.click("The Paces")
  expect tab.texts(css(".chain li"))
    == ["Tabitha Farm, 1760", "Ezra Farm, 1760", "Amos Inn, 1760", "Amos ♪ Inn, 1760"]
}

test "a sampler stays behind when its maker moves, and can be studied there" {
  tab = open_game(8)
  tab.click(css(tabitha))
  choose(tab, "stone", "Make a sampler")
  tab.click("To the Inn")
  expect tab.attribute(css("#house-farm .hung"), "aria-label") == "Tabitha’s sampler of the Stone"
  tab.click(css(prudence))
  expect offers(tab, "stone") == ["Study Tabitha’s sampler"] and offers(tab, "dial").is_empty()
  choose(tab, "stone", "Study Tabitha’s sampler")
  expect tab.is_visible("Prudence, 19, sharp, knows the Stone")
}

test "the suitor who's shown is the one who's married, and Undo closes their panel" {
  tab = open_game(8)
  tab.click(css(prudence))
  shown = tab.texts(css("#marry-forge"))[0]
  tab.click(css("#marry-forge"))
  expect tab.count(css("#house-forge .name")) == 2 and tab.count(css("#marry-forge")) == 0
  expect tab.has_text(css(".character"), "Married to {shown.cut(',').0}.")
  expect tab.attribute(css("#person-5 .trade"), "data-tip") == "A smith"
  tab.click(css("#person-5"))
  expect shown.starts_with(tab.texts(css(".side-panel h3"))[0])
    and tab.is_visible("Prudence’s husband")
  tab.click("Undo")
  expect tab.count(css(".side-panel")) == 0 and tab.count(css("#house-forge .name")) == 0
}

test "Escape closes the panel, and puts the focus back on the person" {
  tab = open_game(8)
  tab.click(css(ezra))
  expect tab.is_focused(css(".side-panel"))
  tab.press("escape")
  expect tab.count(css(".side-panel")) == 0 and tab.is_focused(css(ezra))
}

test "a talk puts wrong words right, and the ledger stops warning of them" {
  tab = open_game(19, playthrough(19, whimsy: 0.3)[..58])
  expect tab.texts(css(".ledger .thread-dial .alarm")) == ["4 know it · 2 keepsakes · 3 wrong"]
  tab.click(css(".name", text: "Selina"))
  expect tab.texts(css("#lore-dial b")) == ["wrong"]
  choose(tab, "dial", "Ask Giles")
  expect tab.texts(css("#lore-dial p")) == ["Dial: “hare” from Giles, 1870"]
  expect tab.texts(css(".ledger .thread-dial p")) == ["5 know it · 2 keepsakes · 2 wrong"]
  expect tab.count(css(".ledger .thread-dial .alarm")) == 0
}

test "a panel that Undo has closed doesn't open again for the next newcomer" {
  tab = open_game(8, [:go_on, :choose(:marry(2, :forge))])
  tab.click(css("#person-5"))
  tab.click("Undo")
  tab.store(:local, "story", saved_text(8, [:go_on, :choose(:marry(1, :inn))]))
  expect tab.count(css("#person-5")) == 1 and tab.count(css(".side-panel")) == 0
}

test "closing the panel keeps the focus on the page when the person isn't on show" {
  tab = open_game(8)
  tab.click(css(ezra))
  tab.click("Threads")
  tab.press_in("Close", "enter")
  expect tab.count(css(".side-panel")) == 0 and tab.count(css(":focus")) == 1
}

fn names_at(tab: BrowserTab, house: Str) -> List<Text> { tab.texts(css("#house-{house} .name")) }

test "a mother's move takes her young children, for one choice and one Undo" {
  tab = open_game(8, [:go_on, :choose(:marry(2, :mill))])
  tab.click(css(tabitha))
  tab.click("To the Inn")
  for _ in 0..2 {
    expect names_at(tab, "inn") == ["Tabitha", "Amos", "Ezra", "Gideon"]
    expect names_at(tab, "farm") == [] and tab.is_visible("2 choices left")
    expect tab.texts(css("#latest")) == ["Tabitha, Ezra and Gideon moved to the Inn."]
    tab.reload()
  }

  tab.click("Undo")
  expect names_at(tab, "farm") == ["Tabitha", "Ezra", "Gideon"] and tab.is_visible("3 choices left")
}

test "a move needs a bed for each child, but an apprentice stays" {
  tab = open_game(8, [:go_on, :choose(:marry(1, :inn)), :choose(:marry(2, :inn))])
  tab.click(css(tabitha))
  expect tab.is_disabled(css("#move-inn")) and tab.has_text(css("#move-inn"), "not enough beds")
  tab.click(css(ezra))
  tab.click(css("#apprentice-farm"))
  tab.click(css(tabitha))
  tab.click("To the Inn")
  expect tab.texts(css("#latest")) == ["Tabitha and Gideon moved to the Inn."]
  expect names_at(tab, "inn").size == 6 and names_at(tab, "farm") == ["Ezra"]
}

test "children who come along take up no trade, and a grown child stays" {
  tab = open_game(8, [:go_on, :choose(:move_in(0, :forge))])
  expect names_at(tab, "forge") == ["Tabitha", "Ezra", "Gideon"]
  expect tab.count(css("#house-forge .trade")) == 1 and tab.count(css("{tabitha} .trade")) == 1
  expect names_at(tab, "farm") == ["Prudence"]
}

test "a father who married in brings his wife and children, and the chronicle names them" {
  tab = open_game(4321, song_at_the_inn)
  tab.click(css(".name", text: "Amos"))
  tab.click("To the Forge")
  expect names_at(tab, "forge") == ["Amos", "Judith", "Nathan", "Jethro"]
  expect names_at(tab, "inn") == ["Susannah"]
  tab.click("Chronicle")
  expect tab.texts(css(".chronicle li")).has("Amos, Judith, Nathan and Jethro moved to the Forge.")
}

test "the panel names who would come along, before the player chooses" {
  tab = open_game(8)
  tab.click(css(tabitha))
  expect tab.texts(css("#companions")) == ["Ezra and Gideon would move with her."]
  for (child, words) in [(3, "Gideon would move with her."), (4, "Tabitha would move alone.")] {
    tab.click(css("#person-{child}"))
    tab.click(css("#apprentice-farm"))
    tab.click(css(tabitha))
    expect tab.texts(css("#companions")) == [words]
  }

  other = open_game(4321, song_at_the_inn)
  other.click(css(".name", text: "Amos"))
  expect other.texts(css("#companions")) == ["Judith, Nathan and Jethro would move with him."]
}

test "the founder's panel offers one instruction at a time, with Move house in sight" {
  set_time_limit(120s)
  tab = open_game(8)
  (width, height) = each((1366, 768), (390, 800))
  tab.resize(width, height)
  tab.click(css(tabitha))
  (sheet, move) = (tab.bounding_box(css(".sheet")), tab.bounding_box(css("#move-forge")))
  expect sheet.y <= move.y and move.y + move.height <= sheet.y + sheet.height

  tell = css("#lore-landmark button", text: "Tell Ezra")
  expect tab.is_visible(tell) and tab.count(css("details[open]")) == 1
  tab.press_in(css("#lore-dial summary"), "enter")
  expect not tab.is_visible(tell)
  tab.click("Tell Ezra")
  expect tab.is_visible("Tabitha told Ezra the Dial.") and tab.count(css("#lore-dial [open]")) == 1
}
