import test_tabs { css, open_tab }

with test_tabs

test "a family's number brings back its founder's instructions, and outlasts a reload" {
  tab = open_tab("/")
  tab.type("Family no.", "5")
  tab.press("enter")
  tab.reload()
  expect tab.texts(css("li")) == [
    "Begin at the old wall.", "Walk fourteen paces east.", "Dig by the gray stone.",
    "Turn the dial to the hare.", "Knock twice on the lid.",
  ]
  tab.click("Meet another family")
  expect tab.value("Family no.") != "5"
}
