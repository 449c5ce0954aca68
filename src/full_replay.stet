// Defines what replaying everything from the start gives. The claims of the other modules compare
// their figures with these. None of this runs, and its numbers have no limit.
import ./ore { Ore }
import ./records { Movement, Pile, Record }

pub spec data Amount { rock: Int, phosphate: Int }

pub spec fn exact(ore: Ore) -> Amount { Amount { rock: ore.rock, phosphate: ore.phosphate } }

spec fn nothing() -> Amount { Amount { rock: 0, phosphate: 0 } }

// A removal gets its share of the phosphate, to the nearest kilogram, or else the whole pile.
pub spec fn share(pile: Amount, wanted: Int) -> Amount {
  opaque

  claim result.rock == if wanted >= pile.rock or wanted < 0 { pile.rock } else { wanted }

  if wanted >= pile.rock or wanted < 0 { return pile }
  Amount { rock: wanted, phosphate: (2 * pile.phosphate * wanted + pile.rock) / (2 * pile.rock) }
}

// This is 1 if the movement adds to the pile, -1 if it takes from it, and otherwise 0.
pub spec fn direction(movement: Movement, pile: Int) -> Int {
  match movement {
    :load(to, _) => if to == pile { 1 } else { 0 }
    :transfer(from, to, _) => (if to == pile { 1 } else { 0 }) - (if from == pile { 1 } else { 0 })
    :ship(from, _) => if from == pile { -1 } else { 0 }
    :void => 0
  }
}

// What a pile holds after a movement that carries `ore`.
pub spec fn changed(held: Amount, pile: Int, movement: Movement, ore: Amount) -> Amount {
  match direction(movement, pile) {
    1 => Amount { rock: held.rock + ore.rock, phosphate: held.phosphate + ore.phosphate }
    -1 => Amount { rock: held.rock - ore.rock, phosphate: held.phosphate - ore.phosphate }
    else => held
  }
}

// What a movement carries if it comes right after these records.
pub spec fn carried(earlier: [Record], movement: Movement) -> Amount {
  decreases (earlier.size, 1)

  match movement {
    :load(_, ore) => exact(ore)
    :transfer(from, _, wanted) | :ship(from, wanted) => share(contents(earlier, from), wanted)
    :void => nothing()
  }
}

// What a pile holds after all of these records.
pub spec fn contents(records: [Record], pile: Int) -> Amount {
  decreases (records.size, 0)

  last = records.last() else return nothing()
  earlier = records[..records.size - 1]
  changed(contents(earlier, pile), pile, last.movement, carried(earlier, last.movement))
}
