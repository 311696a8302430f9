// A save that can't be read brings a notice, and is kept when the player begins again.
import test_tabs { css }
import ../fixtures { open_game, open_save, saved_text }
import ./helpers { open_to_notice, opening, unreadable_notice }

with test_tabs

test "a saved game that's damaged brings a notice, and impossible moves in one are skipped" {
  tab = open_game(8, [:go_on, :choose(:learn(0, 1)), :choose(:make(-3)), :choose(:marry(99, :inn))])
  expect tab.is_visible("4 choices left") and tab.is_visible("Amos, 22, sharp, knows nothing")
  tab.store(:local, "story", "not a story")
  tab.reload()
  expect tab.is_visible("Your saved story can’t be read.") and not tab.is_visible("Bury the box")
}

test "a cut-off save brings a notice, until the player begins again" {
  tab = open_to_notice(`{"seed":8,"moves":["go_`, unreadable_notice)
  tab.click("Begin again")
  expect tab.stored(:local, "story.unread") == `{"seed":8,"moves":["go_`
  family = tab.value("Family no.")
  expect tab.is_visible("Bury the box") and family != "8"
  tab.reload()
  expect not tab.is_visible(unreadable_notice) and tab.value("Family no.") == family
}

test "a save brings the notice wherever it's cut off" {
  set_time_limit(120s)
  text = saved_text(8, opening)
  tab = open_save(text)
  for size in 0..text.size {
    tab.store(:local, "story", text.first_bytes(size))
    tab.reload()
    expect tab.texts(css("h1")) == [unreadable_notice]
    expect tab.stored(:local, "story") == text.first_bytes(size)
  }
}

test "JSON that isn't a story brings the notice too" {
  text = each(
    "null",
    "[]",
    `{}`,
    `{"seed":0}`,
    `{"seed":8,"moves":["go_on","dance"]}`,
    `{"seed":8,"moves":null}`,
    `{"seed":8,"movs":["go_on"]}`,
    `{"edition":"new","seed":8}`,
  )
  _ = open_to_notice(text, unreadable_notice)
}
