fn Yard.carry_out(edit self, movement: Movement) { @apply(movement, @cargo(movement)) }

test "a transfer carries the blend of the loads before it" {
  var yard = Yard()
  yard.carry_out(:load(0, Ore { rock: 1000, phosphate: 200 }))
  yard.carry_out(:load(0, Ore { rock: 1000, phosphate: 400 }))
  yard.carry_out(:transfer(0, 1, 500))
  expect yard.contents(0) == Ore { rock: 1500, phosphate: 450 }
  expect yard.contents(1) == Ore { rock: 500, phosphate: 150 }
  expect yard.contents(2) == no_ore
}

test "only a removal that's larger than its pile is short" {
  var yard = Yard()
  yard.carry_out(:load(0, Ore { rock: 1000, phosphate: 200 }))
  whole_pile = Movement.ship(0, 1000)
  too_much = Movement.ship(0, 1001)
  expect whole_pile.shortfall(yard.cargo(whole_pile)) is none
  expect too_much.shortfall(yard.cargo(too_much)) == 1
}
