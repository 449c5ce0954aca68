// What a weighing station writes down, and the order in which every node applies it.
import ./ore { Kilograms, Ore }

// Piles and stations are numbered from 0, in the order that the scenario lists them.
pub type Pile = Size
pub type Station = Size

// Seconds since midnight on the first day.
pub type Time = Int where it >= 0

// Names a record, and gives its place in history. Each station numbers its tickets from 1, so no
// two records have the same stamp.
pub data Stamp { time: Time, station: Station, number: Size }

pub Stamp is Ordered

// What people call a ticket, such as pit#3. A station can name one that it hasn't received.
pub data TicketName { station: Station, number: Size }

pub type Movement =
  | load(to: Pile, ore: Ore)
  | transfer(from: Pile, to: Pile, rock: Kilograms)
  | ship(from: Pile, rock: Kilograms)
  | void  // What a ticket reads once it's voided. It names no pile and moves nothing.

pub data Record { stamp: Stamp, movement: Movement }

// All that a station reports of what a ticket moved. A change in any of it is a revision.
pub data Figures { cargo: Ore, shortfall: Kilograms?, is_void: Bool }

// Whether the stamps rise, which also means that no ticket is there twice.
pub spec fn is_in_order(records: [Record]) -> Bool {
  every j in 0..records.size {
    every i in 0..j { records[i].stamp < records[j].stamp }
  }
}

// Whether one of the records is this ticket, however it reads.
pub spec fn has_stamp(records: [Record], stamp: Stamp) -> Bool {
  any record in records { record.stamp == stamp }
}

// Whether `after` has just the arrivals, and the records of `before` that no arrival replaces.
pub spec fn is_merged(after: [Record], before: [Record], arrivals: [Record]) -> Bool {
  every record: Record {
    after.has(record)
      == (arrivals.has(record) or (before.has(record) and not has_stamp(arrivals, record.stamp)))
  }
}

pub fn Stamp.ticket(self) -> TicketName { TicketName { station: @station, number: @number } }

pub fn Movement.source(self) -> Pile? {
  match self {
    :load(_, _) | :void => none
    :transfer(from, _, _) | :ship(from, _) => from
  }
}

pub fn Movement.target(self) -> Pile? {
  match self {
    :load(to, _) | :transfer(_, to, _) => to
    :ship(_, _) | :void => none
  }
}

pub fn Movement.touches(self, is_chosen: fn(Pile) -> Bool) -> Bool {
  (@source() is some(from) and is_chosen(from)) or (@target() is some(to) and is_chosen(to))
}

// Gives a load the phosphate that the lab found. An assay does nothing to a void ticket, or to a
// load with too little rock to hold it, though a correction may yet make it count.
pub fn Movement.assayed(self, phosphate: Kilograms) -> Movement {
  match self {
    :load(to, ore) => :load(to, ore.assayed(phosphate) else ore)
    else => self
  }
}

// The weight of rock that the scale showed.
pub fn Movement.weight(self) -> Kilograms {
  match self {
    :load(_, ore) => ore.rock
    :transfer(_, _, rock) | :ship(_, rock) => rock
    :void => 0
  }
}

// Returns how much rock the pile lacked, if this is a removal that has to be flagged.
pub fn Movement.shortfall(self, cargo: Ore) -> Kilograms? {
  if cargo.rock < @weight() { @weight() - cargo.rock } else { none }
}

pub fn Movement.figures(self, cargo: Ore) -> Figures {
  claim result.cargo == cargo and result.shortfall == @shortfall(cargo)
  claim result.is_void == (self == :void)

  Figures { cargo, shortfall: @shortfall(cargo), is_void: self is :void }
}

// Returns what one pile holds after this movement, given what it held before.
pub fn Movement.applied_to(self, pile: Pile, held: Ore, cargo: Ore) -> Ore {
  left = if @source() == pile { held.minus(cargo) } else { held }
  if @target() == pile { left.plus(cargo) } else { left }
}
