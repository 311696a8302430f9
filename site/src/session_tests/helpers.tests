// What the tests in this folder share.
import test_tabs { BrowserTab, css }
import ../fixtures { open_save }
import ../rules/game { Move }

pub const opening: List<Move> = [:go_on, :choose(:learn(1, 3))]

pub const unreadable_notice = "Your saved story can’t be read."
pub const other_rules_notice = "Your saved story was played under other rules."

// Opens a save, and checks that it brings this notice and stays untouched, also after a reload.
pub fn open_to_notice(text: Str, notice: Str) -> BrowserTab {
  tab = open_save(text)
  for _ in 0..2 {
    expect tab.texts(css("h1")) == [notice] and tab.stored(:local, "story") == text
    tab.reload()
  }

  tab
}
