import test_tabs { css, open_tab, wait }
import ./fixtures { moves_until, open_game }

with test_tabs

test "a family's number brings back its founder's instructions, and outlasts a reload" {
  tab = open_tab("/")
  tab.type("Family no.", "5")
  tab.press("enter")
  tab.reload()
  expect tab.texts(css("li")) == [
    "Begin at the old wall.", "Walk fourteen paces east.", "Dig by the gray stone.",
    "Turn the dial to the hare.", "Knock twice on the lid.",
  ]
  tab.click("Meet another family")
  expect tab.value("Family no.") != "5"
}

test "starting over asks first" {
  tab = open_game(8)
  tab.click("Start over")
  tab.click("Cancel")
  expect tab.is_visible("The Quill family, no. 8")
  tab.click("Start over")
  tab.click("Leave them")
  expect tab.is_visible("Bury the box")
}

test "the guide opens and closes" {
  tab = open_game(8)
  tab.click("How to play")
  expect tab.is_visible("Keeping five instructions alive")
  tab.click("Back to the valley")
  expect not tab.is_visible("Keeping five instructions alive")
}

test "each screen fits a phone" {
  set_time_limit(120s)
  tab = open_game(8, moves_until(8, each(1760, 1880, 1910)))
  tab.resize(360, 740)
  expect not tab.overflows_horizontally(css("html"))
}
