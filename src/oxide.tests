import ./by_hand

test "each molar mass is the sum of its atoms' weights" {
  oxide = each(Oxide.all)
  expect (by_hand.oxide_mass(oxide.symbol) - oxide.molar_mass).abs() < 0.005
}

test "an oxide is found by its symbol" {
  oxide = each(Oxide.all)
  expect Oxide.from_symbol(oxide.symbol) == oxide
}
