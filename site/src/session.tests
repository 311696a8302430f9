import test_tabs { BrowserTab, css, open_tab, role, wait }
import ./fixtures { Screen, buttons_on, open_game, open_save, open_screen, saved_text, unfold }
import ./rules/edition { edition }
import ./rules/instructions { Instruction }
import ./rules/playthrough { moves_until }
import ./rules/samples { song_until_1835 }

with test_tabs

fn saved_story(tab: BrowserTab) -> Story? {
  if read_save(try tab.stored(:local, "story")) is :story(story) { story } else { none }
}

const opening: List<Move> = [:go_on, :choose(:learn(1, 3))]

// The tab hasn't heard of the other's save, which is how it is when two act at the same moment.
test "a click in a tab that's behind doesn't change what another tab has just saved" {
  tab = open_game(8, opening)
  newer = each(
    Story { seed: 8, moves: opening + [:wait] },
    Story { seed: 8, moves: [:go_on] },
    Story { seed: 9, moves: opening },
  )

  tab.store(:local, "story", write_save(newer), is_heard: false)
  tab.click(each(css("#advice"), css("#wait"), css(".budget button")))
  wait(1s)
  expect saved_story(tab) == newer

  // It has now caught up, so its next click counts.
  tab.click("Let ten years pass")
  expect saved_story(tab) == Story { ..newer, moves: newer.moves + [:wait] }
}

test "each kind of choice is saved and reported as it was offered, and outlasts a reload" {
  cases: List<(Int, Text, Move, Text)> = [
    (
      0,
      css("#lore-dial button", text: "Tell Ezra"),
      :choose(:learn(3, 3)),
      "Tabitha told Ezra the Dial.",
    ),
    (
      2,
      css("#lore-stone button", text: "Study Tabitha’s sampler"),
      :choose(:learn(5, 2)),
      "Prudence learned the Stone from Tabitha’s sampler.",
    ),
    (
      0,
      css("#lore-knock button", text: "Make a sampler"),
      :choose(:make(4)),
      "Tabitha made a sampler of the Knock.",
    ),
    (
      3,
      css("#apprentice-forge"),
      :choose(:apprentice(3, :forge)),
      "Ezra was apprenticed at the Forge.",
    ),
    (
      0,
      css("#move-mill"),
      :choose(:move_in(0, :mill)),
      "Tabitha, Ezra and Gideon moved to the Mill.",
    ),
    (2, css("#marry-inn"), :choose(:marry(2, :inn)), "Prudence married Silas at the Inn."),
  ]

  (person, button, move, report) = cases[each(0..6)]
  tab = open_game(8, [:go_on, :choose(:make(2))])
  tab.click(css("#person-{person}"))
  if move is :choose(:learn(source, _) | :make(source)) and person == 0 {
    unfold(tab, Instruction.all[source].name)
  }

  tab.click(button)
  expect saved_story(tab) == Story { seed: 8, moves: [:go_on, :choose(:make(2)), move] }
  tab.reload()
  expect tab.texts(css("#latest")) == [report] and tab.is_visible("2 choices left")
}

test "meeting another family in a tab that's behind doesn't erase a game that's under way" {
  tab = open_game(8, [])
  newer = Story { seed: 8, moves: opening }
  tab.store(:local, "story", write_save(newer), is_heard: false)
  tab.click("Meet another family")
  expect saved_story(tab) == newer and tab.is_visible("3 choices left")
}

test "agreeing to leave one family doesn't erase another that was begun meanwhile" {
  tab = open_game(8)
  tab.click("Start over")
  newer = Story { seed: 9, moves: opening }
  tab.store(:local, "story", write_save(newer))
  tab.click("Leave them")
  expect saved_story(tab) == newer
}

fn expect_no_button_changes(newer: Str, screen: Screen) {
  for button in buttons_on(screen) {
    tab = open_screen(screen)
    tab.store(:local, "story", newer, is_heard: false)
    tab.click(button)
    if tab.is_visible("Leave them") { tab.click("Leave them") }
    expect tab.stored(:local, "story") == newer
    tab.close()
  }
}

test "no button on any screen changes a game that its tab hasn't shown" {
  set_time_limit(120s)
  expect_no_button_changes(saved_text(9, opening), each(Screen.all))
}

test "no button on any screen replaces a damaged save that its tab hasn't told of" {
  set_time_limit(120s)
  expect_no_button_changes(`{"seed":9,"mov`, each(Screen.all))
}

test "no button on any screen takes back more than one step without asking" {
  set_time_limit(120s)

  // A notice has no steps to take back, and has said what its button will do.
  screen = each(Screen.all.filter(it => it is not :unreadable | :other_rules))
  for button in buttons_on(screen) {
    tab = open_screen(screen)
    before = saved_story(tab) else panic("the screen was opened from a save")
    tab.click(button)
    after = saved_story(tab) else panic("the save has gone")
    steps = before.moves.filter(move => move != :go_on)
    if not steps.is_empty() {
      expect after.seed == before.seed
      expect after.moves.filter(move => move != :go_on).starts_with(steps[..steps.size - 1])
    }

    tab.close()
  }
}

// A second move would be one that the player hadn't seen on offer. This presses by Enter, which
// needs no layout, and so reaches the same button again whenever it outlasts its first press.
test "no button on any screen makes two moves when it's pressed twice in a moment" {
  set_time_limit(120s)
  screen = each(Screen.all)
  var doubled_by = List<Text>()
  for button in buttons_on(screen) {
    tab = open_screen(screen)
    before = saved_story(tab)?.moves.size else 0
    tab.press_in(button, "enter")
    wait(300ms)
    tab.press("enter")
    if (saved_story(tab)?.moves.size else 0) > before + 1 { doubled_by.push(button) }
    tab.close()
  }

  expect doubled_by == []
}

test "Undo isn't spent on an impossible move in a saved game" {
  tab = open_game(8, opening + [:choose(:make(-3))])
  tab.click("Undo")
  expect tab.texts(css("#choices-left")) == ["4 choices left"]
}

fn expect_one_step_undone(seed: Int, saved: [Move]) {
  var game = replay(seed, []), undone = copy game
  for move in saved {
    before = copy game
    if game.play(move) and move != :go_on { undone = before }
  }

  // A gathering has no Undo until its lesson is taken.
  if game.stage != :choosing and game.lesson.is_empty() { return }
  tab = open_game(seed, saved)
  tab.click(css(".budget button, .lesson button"))
  expect replay(seed, saved_story(tab)?.moves else panic("the save has gone")) == undone
}

test "Undo takes back the last step that counted, whatever else was saved" (moves: List<Move>) {
  set_time_limit(120s)
  expect_one_step_undone(8, opening + moves)
}

test "a lesson is one such step, and a second one in a save is skipped" {
  afterward: List<List<Move>> = [
    [],
    [:teach(:landmark)],
    [:teach(:dial), :wait],
    [:go_on],
    [:go_on, :teach(:landmark)],
  ]
  expect_one_step_undone(614, song_until_1835 + [:teach(:landmark)] + afterward[each(0..5)])
}

test "two tabs at one gathering can't each take a lesson" {
  tab = open_game(47, moves_until(47, 1835))
  newer = Story { seed: 47, moves: moves_until(47, 1835) + [:teach(:dial)] }
  tab.store(:local, "story", write_save(newer), is_heard: false)
  tab.click("Teach Walter the Knock")
  expect saved_story(tab) == newer
  expect tab.is_visible("Samuel taught Walter and Selina the Dial.")
    and tab.count(css(".offer")) == 0
}

const unreadable_notice = "Your saved story can’t be read."
const other_rules_notice = "Your saved story was played under other rules."

// Opens a save, and checks that it brings this notice and stays untouched, also after a reload.
fn open_to_notice(text: Str, notice: Str) -> BrowserTab {
  tab = open_save(text)
  for _ in 0..2 {
    expect tab.texts(css("h1")) == [notice] and tab.stored(:local, "story") == text
    tab.reload()
  }

  tab
}

test "a cut-off save brings a notice, until the player begins again" {
  tab = open_to_notice(`{"seed":8,"moves":["go_`, unreadable_notice)
  tab.click("Begin again")
  expect tab.stored(:local, "story.unread") == `{"seed":8,"moves":["go_`
  family = tab.value("Family no.")
  expect tab.is_visible("Bury the box") and family != "8"
  tab.reload()
  expect not tab.is_visible(unreadable_notice) and tab.value("Family no.") == family
}

const cannot_keep = "The old text can’t be kept."

// Fills the 5 MiB that Chromium gives a site, apart from this many characters.
fn leave_room(tab: BrowserTab, room: Int) {
  tab.store(:local, "filler", "")
  used = tab.stored_keys(:local).sum(key => key.size + (tab.stored(:local, key)?.size else 0))
  tab.store(:local, "filler", "f".repeat(5 * 1024 * 1024 - used - room))
}

test "an unreadable save that there's no room to keep is given up only if the player agrees" {
  set_time_limit(120s)
  text = "x".repeat(3000)
  tab = open_save(text)
  tab.resize(390, 800)
  leave_room(tab, 500)
  tab.click("Begin again")
  expect tab.has_text(role(:dialog), cannot_keep) and tab.stored(:local, "story") == text
  tab.click("Cancel")
  tab.reload()
  expect tab.texts(css("h1")) == [unreadable_notice] and tab.stored(:local, "story") == text

  tab.click("Begin again")
  tab.click("Give it up")
  tab.reload()
  expect tab.is_visible("Bury the box") and tab.stored(:local, "story.unread") is none
}

test "a save that's given up for lack of room leaves an earlier unreadable one where it is" {
  set_time_limit(120s)
  tab = open_save("x".repeat(3000))
  tab.store(:local, "story.unread", "old")
  leave_room(tab, 500)
  tab.click("Begin again")
  tab.click("Give it up")
  expect tab.is_visible("Bury the box") and tab.stored(:local, "story.unread") == "old"
}

test "with room to spare it's kept with no question, in place of an earlier one" {
  text = "x".repeat(3000)
  tab = open_save(text)
  tab.store(:local, "story.unread", "an earlier one")
  tab.click("Begin again")
  expect tab.is_visible("Bury the box") and not tab.has_text(css("body"), cannot_keep)
  expect tab.stored(:local, "story.unread") == text
}

test "a player who agrees can play on, even with no room for the new story" {
  set_time_limit(120s)
  tab = open_save(each("", "x"))
  leave_room(tab, 0)
  for button in ["Begin again", "Give it up", "Bury the box"] { tab.click(button) }
  tab.click(css("#advice"))
  tab.hide()
  tab.show()
  expect tab.texts(css("#choices-left")) == ["3 choices left"]
  expect tab.has_text(role(:alert), "couldn't be saved")
}

test "agreeing to give up one save doesn't give up another that was stored meanwhile" {
  tab = open_save("not a story")
  tab.set_storage_full(true)
  tab.click("Begin again")
  tab.set_storage_full(false)
  newer = each(saved_text(9, opening), "nor is this")
  tab.store(:local, "story", newer, is_heard: each(true, false))
  tab.click("Give it up")
  expect tab.stored(:local, "story") == newer
}

test "a tab that's behind doesn't keep its unreadable save in place of a later one" {
  tab = open_save("not a story")
  tab.store(:local, "story.unread", "a later one", is_heard: false)
  tab.store(:local, "story", saved_text(9, opening), is_heard: false)
  tab.click("Begin again")
  expect tab.stored(:local, "story.unread") == "a later one" and tab.is_visible("3 choices left")
}

test "a save from a later edition isn't replayed, and begins again with the same family" {
  tab = open_to_notice(`{"edition":99,"seed":8,"moves":["go_on","wait"]}`, other_rules_notice)
  tab.click("Begin again")
  tab.reload()
  expect tab.has_text(css(".lead"), "Tabitha Quill buries a box.")
}

test "a save brings the notice wherever it's cut off" {
  set_time_limit(120s)
  text = saved_text(8, opening)
  tab = open_save(text)
  for size in 0..text.size {
    tab.store(:local, "story", text.first_bytes(size))
    tab.reload()
    expect tab.texts(css("h1")) == [unreadable_notice]
    expect tab.stored(:local, "story") == text.first_bytes(size)
  }
}

test "JSON that isn't a story brings the notice too" {
  text = each(
    "null",
    "[]",
    `{}`,
    `{"seed":0}`,
    `{"seed":8,"moves":["go_on","dance"]}`,
    `{"seed":8,"moves":null}`,
    `{"seed":8,"movs":["go_on"]}`,
    `{"edition":"new","seed":8}`,
  )
  _ = open_to_notice(text, unreadable_notice)
}

test "no other edition is replayed, whatever its moves and fields are" {
  other = edition + each(-1, 1, 1000)
  rest = each(`"moves":[]`, `"moves":["go_on"]`, `"moves":[{"adopt":3}], "pets": 2`)
  tab = open_to_notice("\{\"edition\":{other},\"seed\":5,{rest}}", other_rules_notice)
  tab.click("Begin again")
  expect tab.value("Family no.") == "5"
}

test "a click in a tab that's behind a save which it can't open only brings the notice" {
  cases: List<(Text, Text)> = [
    ("not a story", unreadable_notice),
    (`{"edition":99,"seed":8,"moves":[]}`, other_rules_notice),
  ]

  (text, notice) = cases[each(0..2)]
  tab = if each(true, false) { open_game(8, []) } else { open_tab("/") }
  tab.store(:local, "story", text, is_heard: false)
  tab.click(each("Bury the box", "Meet another family"))
  expect tab.stored(:local, "story") == text and tab.texts(css("h1")) == [notice]
}

test "a save with no edition opens as it was left, and is given one as it's played on" {
  text = `{"seed":8,"moves":["go_on",{"choose":{"apprentice":[3,"farm"]}},{"choose":{"apprentice":[4,"farm"]}},{"choose":{"move_in":[0,"inn"]}}]}`
  tab = open_save(text)
  expect tab.texts(css("#house-inn .name")) == ["Tabitha", "Amos"]
  expect tab.texts(css("#house-farm .name")) == ["Prudence", "Ezra", "Gideon"]
  expect tab.is_visible("1 choice left") and tab.stored(:local, "story") == text
  tab.click("Let ten years pass")
  expect tab.stored(:local, "story")
    == "\{\"edition\":{edition},{text[1..text.size - 2]},\"wait\"]}"
}

test "a save with no edition, in which a child was left behind, was played under other rules" {
  tab = open_to_notice(
    `{"seed":8,"moves":["go_on",{"choose":{"move_in":[0,"inn"]}}]}`,
    other_rules_notice,
  )
  tab.click("Begin again")
  expect tab.has_text(css(".lead"), "Tabitha Quill buries a box.")
    and tab.is_visible("Bury the box")
}

test "a save with no edition still opens after children have moved in it under today's rules" {
  tab = open_save(`{"seed":8,"moves":["go_on"]}`)
  tab.click(css("#person-0"))
  tab.click("To the Inn")
  tab.reload()
  expect tab.texts(css("#house-inn .name")) == ["Tabitha", "Amos", "Ezra", "Gideon"]
}
