// Wording that the rules and the views share.

// Joins items as in "Ada, Ben and Cora".
pub fn in_a_list(items: [Text]) -> Text {
  last = items.last() else return ""
  if items.size == 1 { last } else { "{items[..items.size - 1].join(", ")} and {last}" }
}
