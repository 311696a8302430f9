import test_tabs { css, open_tab, wait }
import ./fixtures { Screen, buttons_on, open_game, open_screen, saved_text }
import ./rules/playthrough { moves_until }

with test_tabs

test "a family's number brings back its founder's instructions, and outlasts a reload" {
  tab = open_tab("/")
  tab.type("Family no.", "5")
  tab.press("enter")
  tab.reload()
  expect tab.texts(css("li")) == [
    "Begin at the old wall.", "Walk fourteen paces east.", "Dig by the gray stone.",
    "Turn the dial to the hare.", "Knock twice on the lid.",
  ]
  tab.click("Meet another family")
  expect tab.value("Family no.") != "5"
}

test "starting over asks first" {
  tab = open_game(8)
  tab.click("Start over")
  tab.click("Cancel")
  expect tab.is_visible("The Quill family, no. 8")
  tab.click("Start over")
  tab.click("Leave them")
  expect tab.is_visible("Bury the box")
}

test "the guide opens and closes" {
  tab = open_game(8)
  tab.click("How to play")
  expect tab.is_visible("Keeping five instructions alive")
  tab.click("Back to the valley")
  expect not tab.is_visible("Keeping five instructions alive")
}

test "the guide explains carrying, redeeming and giving away" {
  tab = open_game(8)
  tab.click("How to play")
  expect tab.texts(css(".guide b")).ends_with(["Carrying.", "Redeeming.", "Giving away."])
  expect tab.has_text(css(".guide"), "is sold after 30 years")
}

test "the guide explains the lesson at a return" {
  tab = open_game(8)
  tab.click("How to play")
  for words in ["one instruction for the children to get by heart", "5 to 17", "their own house"] {
    expect tab.has_text(css(".guide"), words)
  }
}

test "each screen fits a phone" {
  set_time_limit(120s)
  tab = open_game(8, moves_until(8, each(1760, 1880, 1910)))
  tab.resize(360, 740)
  expect not tab.overflows_horizontally(css("html"))
}

test "so do a keepsake's panel and the pawnshop" {
  set_time_limit(120s)
  tab = open_screen(each(Screen.keepsake, Screen.pawnshop))
  tab.resize(360, 740)
  expect not tab.overflows_horizontally(css("html"))
    and not tab.overflows_horizontally(css(".sheet"))
}

test "a whole game can be played, and won, from the page" {
  set_time_limit(180s)
  tab = open_game(8, [])
  tab.click("Bury the box")
  var returns = 0
  for _ in 0..30 {
    while tab.count(css("#advice")) > 0 {
      tab.click(css("#advice"))
      wait(1s)
    }

    tab.click("Let ten years pass")
    wait(1s)
    if tab.is_visible("Go down the hill") {
      returns += 1
      tab.click("Go down the hill")
    }
  }

  expect returns == 3 and tab.is_visible("The fourth return")
  expect tab.is_visible("The family has 5 of the 5 right.")
}

test "a family number that's out of range leaves the family as it was" {
  tab = open_game(8, [])
  tab.type("Family no.", each("0", "10000", "", "many"))
  tab.click("Bury the box")
  expect tab.is_visible("The Quill family, no. 8")
}

test "clicking at random never breaks the page" {
  set_time_limit(180s)
  open_game(8, moves_until(8, each(1760, 1900, 2050))).run_random_steps(80)
}

test "a tab that hears of another family's game shows just what a new tab would" {
  set_time_limit(120s)
  tab = open_screen(each(Screen.all))
  tab.store(:local, "story", saved_text(1, moves_until(1, each(1760, 1770, 1835, 2060))))
  shown = tab.texts(css("body"))
  tab.reload()
  expect shown == tab.texts(css("body"))
}

test "whatever a drawing says under the pointer is written on the screen too" {
  tab = open_screen(each(Screen.all))
  titles = List
    .filled_by(
      tab.count(css("svg:has(title) > *")),
      i => css("svg :nth-child({i + 1}):has(> title)"),
    )
    .filter(it => tab.count(it) > 0)
    .map(it => tab.name_of(it))
  expect titles.size == tab.count(css("svg title, [title]"))
  for title in titles { expect tab.has_text(css("body"), title) }
}

test "something still has the focus after any button is pressed" {
  set_time_limit(120s)
  screen = each(Screen.all)
  var dropped_by = List<Text>()
  for button in buttons_on(screen) {
    tab = open_screen(screen)
    tab.press_in(button, "enter")
    if tab.is_visible("Leave them") { tab.press_in("Leave them", "enter") }
    if tab.count(css(":focus")) == 0 { dropped_by.push(button) }
    tab.close()
  }

  expect dropped_by == []
}

test "the first decade of family 8 goes as README.md shows it" {
  tab = open_tab("/")
  tab.type("Family no.", "8")
  tab.press("enter")
  expect tab.is_visible("Walk thirty paces east.")
  tab.click("Bury the box")
  tab.click(css(".name", text: "Ezra"))
  tab.click(css("#lore-paces button", text: "Ask Tabitha"))
  expect tab.is_visible("Tabitha told Ezra the Paces.")
  tab.click(css("#apprentice-inn", showing: "At the Inn"))
  expect tab.is_visible("Ezra was apprenticed at the Inn.")
  tab.click("Tell Amos")
  expect tab.is_visible("Ezra told Amos the Paces.")
  tab.click(css(".name", text: "Amos"))
  tab.click("Make a song")
  expect tab.is_visible("Amos made a song of the Paces.") and tab.is_visible("0 choices left")

  tab.click("Let ten years pass")
  expect tab.texts(css(".outlook h2")) == ["1770"]
  expect tab.texts(css(".news li")) == ["Prudence died, aged 24.", "Gideon died, aged 18."]
  alone = "Only Tabitha, 52"
  expect tab.texts(css(".ledger p")) == [alone, "3 know it", alone, alone, alone]
}
