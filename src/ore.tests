test "a scoop has the pile's grade, and half a kilogram rounds up" {
  pile = Ore { rock: 1000, phosphate: 250 }
  expect pile.scoop(400) == Ore { rock: 400, phosphate: 100 }
  expect pile.scoop(1) == Ore { rock: 1, phosphate: 0 }
  expect pile.scoop(2) == Ore { rock: 2, phosphate: 1 }
}

test "a scoop takes no more than the pile holds" {
  pile = Ore { rock: 1000, phosphate: 251 }
  expect pile.scoop(each(1000, 1001, Int.max_value())) == pile
  expect no_ore.scoop(5) == no_ore
}

test "the largest pile is divided exactly" {
  most = Int.max_value()
  expect Ore { rock: most, phosphate: most - 1 }.scoop(most - 1).phosphate == most - 2
}

test "a scoop and what it leaves add up to the pile" (pile: Ore, wanted: Kilograms) {
  taken = pile.scoop(wanted)
  expect pile.minus(taken).plus(taken) == pile
}

test "grades have two decimals" {
  expect Ore { rock: 3, phosphate: 2 }.grade() == "66.67%"
  expect Ore { rock: 10_000, phosphate: 5 }.grade() == "0.05%"
  expect Ore { rock: 7, phosphate: 7 }.grade() == "100.00%"
  expect no_ore.grade() == "n/a"
}
