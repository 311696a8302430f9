import test_tabs { css, wait }
import ../fixtures { Screen, buttons_on, open_game, open_screen, saved_story }

with test_tabs

test "a double click takes just the advice that was showing, but Undo answers every press" {
  set_time_limit(120s)
  tab = open_game(8)
  tab.resize(each(1280, 390), 800)
  tab.double_click(css("#advice"))
  expect tab.texts(css("#choices-left, #latest, #advice")) == [
    "3 choices left",
    "Tabitha told Gideon the Landmark.",
    "Have Gideon learn the Paces from Tabitha",
  ]

  wait(1s)
  tab.click(css("#advice"))
  expect tab.texts(css("#choices-left")) == ["2 choices left"]
  tab.double_click("Undo")
  expect tab.texts(css("#choices-left")) == ["4 choices left"]
}

test "a slow double tap takes one piece of advice too, and Undo needn't wait for it" {
  tab = open_game(8)
  tab.tap(css("#advice"))
  wait(500ms)
  tab.tap(css("#advice"))
  expect tab.texts(css("#choices-left")) == ["3 choices left"]
  tab.tap("Undo")
  expect tab.texts(css("#choices-left")) == ["4 choices left"]
}

test "a double click spends just ten years, and they can be turned back" {
  tab = open_game(8)
  tab.double_click("Let ten years pass")
  wait(1s)
  expect tab.texts(css(".outlook h2")) == ["1770"]
    and tab.is_visible("The comet returns in 65 years")
  expect tab.texts(css("#person-0 .detail")) == ["52 sharp"]
  expect (tab.attribute(css(".comet"), "transform") else "").starts_with("translate(38 ")
  tab.click("Turn back time")
  expect tab.texts(css(".outlook h2")) == ["1760"]
}

test "a double click on an offer spends one choice" {
  tab = open_game(8)
  tab.click(css("#person-0"))
  tab.double_click(css("#lore-landmark button", text: "Tell Gideon"))
  expect tab.is_visible("3 choices left")
}

test "the years pause for 0.4 seconds and the advice for 0.6, and neither holds up the other" {
  (button, pause, other) = each(("#wait", 400ms, "#advice"), ("#advice", 600ms, "#wait"))
  tab = open_game(8)
  tab.press_in(css(button), "enter")
  after_first = tab.stored(:local, "story")
  wait(pause - 50ms)
  tab.press_in(css(button), "enter")
  expect tab.stored(:local, "story") == after_first

  wait(100ms)
  tab.press_in(css(button), "enter")
  after_second = tab.stored(:local, "story")
  expect after_second != after_first
  tab.press_in(css(other), "enter")
  expect tab.stored(:local, "story") != after_second
}

// A second move would be one that the player hadn't seen on offer. This presses by Enter, which
// needs no layout, and so reaches the same button again whenever it outlasts its first press.
test "no button on any screen makes two moves when it's pressed twice in a moment" {
  set_time_limit(120s)
  screen = each(Screen.all)
  var doubled_by = List<Text>()
  for button in buttons_on(screen) {
    tab = open_screen(screen)
    before = saved_story(tab)?.moves.size else 0
    tab.press_in(button, "enter")
    wait(300ms)
    tab.press("enter")
    if (saved_story(tab)?.moves.size else 0) > before + 1 { doubled_by.push(button) }
    tab.close()
  }

  expect doubled_by == []
}
