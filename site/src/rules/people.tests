test "childhood ends at eighteen" {
  ada = Person { name: "Ada", born: 1750, whereabouts: :home(:farm) }
  expect ada.is_child(1767) and not ada.is_child(1768)
}

test "someone who has left is alive, but in no household" {
  ada = Person { name: "Ada", born: 1750, whereabouts: :away }
  expect ada.is_alive() and ada.house() is none
}

test "each house teaches its own trade" {
  expect House.all.map(house => "{house.title} {house.trade.name}")
    == ["Farm farmer", "Mill weaver", "Inn fiddler", "Forge smith"]
}
