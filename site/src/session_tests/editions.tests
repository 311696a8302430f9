// A save opens only under the edition of the rules that it was played under.
import test_tabs { css }
import ../fixtures { open_save }
import ../rules/edition { edition }
import ./helpers { open_to_notice, other_rules_notice }

with test_tabs

test "a save from a later edition isn't replayed, and begins again with the same family" {
  tab = open_to_notice(`{"edition":99,"seed":8,"moves":["go_on","wait"]}`, other_rules_notice)
  tab.click("Begin again")
  tab.reload()
  expect tab.has_text(css(".lead"), "Tabitha Quill buries a box.")
}

test "no other edition is replayed, whatever its moves and fields are" {
  other = edition + each(-1, 1, 1000)
  rest = each(`"moves":[]`, `"moves":["go_on"]`, `"moves":[{"adopt":3}], "pets": 2`)
  tab = open_to_notice("\{\"edition\":{other},\"seed\":5,{rest}}", other_rules_notice)
  tab.click("Begin again")
  expect tab.value("Family no.") == "5"
}

test "a save with no edition opens as it was left, and is given one as it's played on" {
  text = `{"seed":8,"moves":["go_on",{"choose":{"apprentice":[3,"farm"]}},{"choose":{"apprentice":[4,"farm"]}},{"choose":{"move_in":[0,"inn"]}}]}`
  tab = open_save(text)
  expect tab.texts(css("#house-inn .name")) == ["Tabitha", "Amos"]
  expect tab.texts(css("#house-farm .name")) == ["Prudence", "Ezra", "Gideon"]
  expect tab.is_visible("1 choice left") and tab.stored(:local, "story") == text
  tab.click("Let ten years pass")
  expect tab.stored(:local, "story")
    == "\{\"edition\":{edition},{text[1..text.size - 2]},\"wait\"]}"
}

test "a save with no edition, in which a child was left behind, was played under other rules" {
  tab = open_to_notice(
    `{"seed":8,"moves":["go_on",{"choose":{"move_in":[0,"inn"]}}]}`,
    other_rules_notice,
  )
  tab.click("Begin again")
  expect tab.has_text(css(".lead"), "Tabitha Quill buries a box.")
    and tab.is_visible("Bury the box")
}

test "a save with no edition still opens after children have moved in it under today's rules" {
  tab = open_save(`{"seed":8,"moves":["go_on"]}`)
  tab.click(css("#person-0"))
  tab.click("To the Inn")
  tab.reload()
  expect tab.texts(css("#house-inn .name")) == ["Tabitha", "Amos", "Ezra", "Gideon"]
}
