import test_tabs { css }
import ../fixtures { open_game }
import ../rules/playthrough { moves_until }

with test_tabs

test "the album gains a portrait at each return, and keeps it as it was" {
  tab = open_game(8, moves_until(8, 1835))
  painted = tab.texts(css("figcaption"))[0]
  later = open_game(8, moves_until(8, 1920))
  later.click("Portraits")
  [first, second] = later.texts(css("figcaption"))[..] else panic("there have been two returns")
  expect first == painted and second.starts_with("Silver print, 1910.")
  expect second.words().list().filter(word => word.ends_with(":")) == ["Back:", "Middle:", "Front:"]
}

test "the album and the chronicle say when they're empty" {
  tab = open_game(8)
  tab.click("Portraits")
  expect tab.is_visible("The first portrait will be painted when the comet returns.")
  tab.click("Chronicle")
  expect tab.is_visible("Nothing has been written down yet.")
}

test "the chronicle has everything by year, and the news has only what happened by itself" {
  tab = open_game(8, [:go_on, :choose(:learn(3, 4)), :wait])
  deaths: List<Text> = ["Prudence died, aged 24.", "Gideon died, aged 18, knowing the Dial."]
  expect tab.texts(css(".news li")) == deaths
  tab.click("Chronicle")
  expect tab.texts(css(".chronicle h3")) == ["1770", "1765", "1760"]
  expect tab.texts(css(".chronicle li")) == deaths.reversed() + ["Tabitha told Gideon the Dial."]
  tab.click("Let ten years pass")
  expect not tab.has_text(css(".news"), "Gideon")
}
