// What becomes of an unreadable save when there may be no room for a copy of it.
import test_tabs { BrowserTab, css, role }
import ../fixtures { open_save }
import ./helpers { unreadable_notice }

with test_tabs

const cannot_keep = "The old text can’t be kept."

// Fills the 5 MiB that Chromium gives a site, apart from this many characters.
fn leave_room(tab: BrowserTab, room: Int) {
  tab.store(:local, "filler", "")
  used = tab.stored_keys(:local).sum(key => key.size + (tab.stored(:local, key)?.size else 0))
  tab.store(:local, "filler", "f".repeat(5 * 1024 * 1024 - used - room))
}

test "an unreadable save that there's no room to keep is given up only if the player agrees" {
  set_time_limit(120s)
  text = "x".repeat(3000)
  tab = open_save(text)
  tab.resize(390, 800)
  leave_room(tab, 500)
  tab.click("Begin again")
  expect tab.has_text(role(:dialog), cannot_keep) and tab.stored(:local, "story") == text
  tab.click("Cancel")
  tab.reload()
  expect tab.texts(css("h1")) == [unreadable_notice] and tab.stored(:local, "story") == text

  tab.click("Begin again")
  tab.click("Give it up")
  tab.reload()
  expect tab.is_visible("Bury the box") and tab.stored(:local, "story.unread") is none
}

test "a save that's given up for lack of room leaves an earlier unreadable one where it is" {
  set_time_limit(120s)
  tab = open_save("x".repeat(3000))
  tab.store(:local, "story.unread", "old")
  leave_room(tab, 500)
  tab.click("Begin again")
  tab.click("Give it up")
  expect tab.is_visible("Bury the box") and tab.stored(:local, "story.unread") == "old"
}

test "with room to spare it's kept with no question, in place of an earlier one" {
  text = "x".repeat(3000)
  tab = open_save(text)
  tab.store(:local, "story.unread", "an earlier one")
  tab.click("Begin again")
  expect tab.is_visible("Bury the box") and not tab.has_text(css("body"), cannot_keep)
  expect tab.stored(:local, "story.unread") == text
}

test "a player who agrees can play on, even with no room for the new story" {
  set_time_limit(120s)
  tab = open_save(each("", "x"))
  leave_room(tab, 0)
  for button in ["Begin again", "Give it up", "Bury the box"] { tab.click(button) }
  tab.click(css("#advice"))
  tab.hide()
  tab.show()
  expect tab.texts(css("#choices-left")) == ["3 choices left"]
  expect tab.has_text(role(:alert), "couldn't be saved")
}
