// What a weighing station writes down, and the order in which every node applies it.
import ./ore { Kilograms, Ore }

// Piles and stations are numbered from 0, in the order that the scenario lists them.
pub type Pile = Size
pub type Station = Size

// Seconds since midnight on the first day.
pub type Time = Int where it >= 0

// Names a record, and gives its place in history. Each station numbers its tickets from 1, so no
// two records have the same stamp.
pub data Stamp { time: Time, station: Station, ticket: Size }

pub Stamp is Ordered

pub type Movement =
  | load(to: Pile, ore: Ore)
  | transfer(from: Pile, to: Pile, rock: Kilograms)
  | ship(from: Pile, rock: Kilograms)

pub data Record { stamp: Stamp, movement: Movement }

pub spec fn is_in_order(records: [Record]) -> Bool {
  every j in 0..records.size {
    every i in 0..j { records[i].stamp <= records[j].stamp }
  }
}

pub fn Movement.source(self) -> Pile? {
  match self {
    :load(_, _) => none
    :transfer(from, _, _) | :ship(from, _) => from
  }
}

pub fn Movement.target(self) -> Pile? {
  match self {
    :load(to, _) | :transfer(_, to, _) => to
    :ship(_, _) => none
  }
}

pub fn Movement.touches(self, is_chosen: fn(Pile) -> Bool) -> Bool {
  (@source() is some(from) and is_chosen(from)) or (@target() is some(to) and is_chosen(to))
}

// The weight of rock that the scale showed.
pub fn Movement.weight(self) -> Kilograms {
  match self {
    :load(_, ore) => ore.rock
    :transfer(_, _, rock) | :ship(_, rock) => rock
  }
}

// Returns how much rock the pile lacked, if this is a removal that has to be flagged.
pub fn Movement.shortfall(self, cargo: Ore) -> Kilograms? {
  if cargo.rock < @weight() { @weight() - cargo.rock } else { none }
}

// Returns what one pile holds after this movement, given what it held before.
pub fn Movement.applied_to(self, pile: Pile, held: Ore, cargo: Ore) -> Ore {
  left = if @source() == pile { held.minus(cargo) } else { held }
  if @target() == pile { left.plus(cargo) } else { left }
}
