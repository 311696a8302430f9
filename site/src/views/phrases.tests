import ../rules/samples { ben, small_family, someone }

test "kinship counts the generations back to the founder" {
  var family = small_family()
  family.marry(ben, Person { ..someone("Eve", 1740, :farm), parent: none })
  var parent = ben
  for _ in 0..4 {
    parent = family.welcome(Person { ..someone("Fay", 1760, :mill), parent })
  }

  expect family.people.map(person => kinship(Valley { seed: 0, family }, person)) == [
    "The founder", "Ada’s son", "Ada’s daughter", "Ada’s son", "Ben’s wife", "Ada’s granddaughter",
    "Ada’s great-granddaughter", "Ada’s great-great-granddaughter", "Ada’s 3× great-granddaughter",
  ]
}
