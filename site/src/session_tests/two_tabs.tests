// A tab never changes a save that it hasn't shown, whatever another tab has stored.
import test_tabs { css, open_tab, wait }
import ../fixtures {
  Screen, buttons_on, open_game, open_save, open_screen, saved_story, saved_text,
}
import ../rules/playthrough { moves_until }
import ../story { Story, write_save }
import ./helpers { opening, other_rules_notice, unreadable_notice }

with test_tabs

test "two tabs share one game, which outlasts a reload" {
  first = open_game(8)
  second = open_tab("/")
  for _ in 0..2 {
    first.click(css("#advice"))
    second.click(css("#advice"))
    wait(1s)
  }

  first.reload()
  expect first.is_visible("0 choices left") and first.count(css("#advice")) == 0
  expect first.screen() == second.screen()
}

// The tab hasn't heard of the other's save, which is how it is when two act at the same moment.
test "a click in a tab that's behind doesn't change what another tab has just saved" {
  tab = open_game(8, opening)
  newer = each(
    Story { seed: 8, moves: opening + [:wait] },
    Story { seed: 8, moves: [:go_on] },
    Story { seed: 9, moves: opening },
  )

  tab.store(:local, "story", write_save(newer), is_heard: false)
  tab.click(each(css("#advice"), css("#wait"), css(".budget button")))
  wait(1s)
  expect saved_story(tab) == newer

  // It has now caught up, so its next click counts.
  tab.click("Let ten years pass")
  expect saved_story(tab) == Story { ..newer, moves: newer.moves + [:wait] }
}

test "meeting another family in a tab that's behind doesn't erase a game that's under way" {
  tab = open_game(8, [])
  newer = Story { seed: 8, moves: opening }
  tab.store(:local, "story", write_save(newer), is_heard: false)
  tab.click("Meet another family")
  expect saved_story(tab) == newer and tab.is_visible("3 choices left")
}

test "agreeing to leave one family doesn't erase another that was begun meanwhile" {
  tab = open_game(8)
  tab.click("Start over")
  newer = Story { seed: 9, moves: opening }
  tab.store(:local, "story", write_save(newer))
  tab.click("Leave them")
  expect saved_story(tab) == newer
}

test "two tabs at one gathering can't each take a lesson" {
  tab = open_game(47, moves_until(47, 1835))
  newer = Story { seed: 47, moves: moves_until(47, 1835) + [:teach(:dial)] }
  tab.store(:local, "story", write_save(newer), is_heard: false)
  tab.click("Teach Walter the Knock")
  expect saved_story(tab) == newer
  expect tab.is_visible("Samuel taught Walter and Selina the Dial.")
    and tab.count(css(".offer")) == 0
}

fn expect_no_button_changes(newer: Str, screen: Screen) {
  for button in buttons_on(screen) {
    tab = open_screen(screen)
    tab.store(:local, "story", newer, is_heard: false)
    tab.click(button)
    if tab.is_visible("Leave them") { tab.click("Leave them") }
    expect tab.stored(:local, "story") == newer
    tab.close()
  }
}

test "no button on any screen changes a game that its tab hasn't shown" {
  set_time_limit(120s)
  expect_no_button_changes(saved_text(9, opening), each(Screen.all))
}

test "no button on any screen replaces a damaged save that its tab hasn't told of" {
  set_time_limit(120s)
  expect_no_button_changes(`{"seed":9,"mov`, each(Screen.all))
}

test "a click in a tab that's behind a save which it can't open only brings the notice" {
  cases: List<(Text, Text)> = [
    ("not a story", unreadable_notice),
    (`{"edition":99,"seed":8,"moves":[]}`, other_rules_notice),
  ]

  (text, notice) = cases[each(0..2)]
  tab = if each(true, false) { open_game(8, []) } else { open_tab("/") }
  tab.store(:local, "story", text, is_heard: false)
  tab.click(each("Bury the box", "Meet another family"))
  expect tab.stored(:local, "story") == text and tab.texts(css("h1")) == [notice]
}

test "agreeing to give up one save doesn't give up another that was stored meanwhile" {
  tab = open_save("not a story")
  tab.set_storage_full(true)
  tab.click("Begin again")
  tab.set_storage_full(false)
  newer = each(saved_text(9, opening), "nor is this")
  tab.store(:local, "story", newer, is_heard: each(true, false))
  tab.click("Give it up")
  expect tab.stored(:local, "story") == newer
}

test "a tab that's behind doesn't keep its unreadable save in place of a later one" {
  tab = open_save("not a story")
  tab.store(:local, "story.unread", "a later one", is_heard: false)
  tab.store(:local, "story", saved_text(9, opening), is_heard: false)
  tab.click("Begin again")
  expect tab.stored(:local, "story.unread") == "a later one" and tab.is_visible("3 choices left")
}
