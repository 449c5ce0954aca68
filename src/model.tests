// A slow, plain model of the mine, written from SPEC.md. It sorts the records and replays them all,
// and calls none of the program's functions.
import ./entries { Change }
import ./ore { Ore }
import ./records { Movement, Record, Stamp }
import ./scenario { Step }

pub data Model {
  records: List<Record>,
  cargoes: List<Ore>,
  shortfalls: List<Int>,
  piles: List<Ore>,
}

// Each station numbers its weighings in the order that they reach it.
pub fn tickets_for(steps: [Step]) -> List<Record> {
  var records = List<Record>()
  for step in steps.sorted_by(step => step.time) {
    :weigh(time, movement) = step.action else continue
    number = 1 + records.count(record => record.stamp.station == step.station)
    records.push(Record { stamp: Stamp { time, station: step.station, number }, movement })
  }

  records
}

// What each of a ticket's amendments says, with the latest last. They go by time, then by station,
// and then as listed.
pub fn amendments_to(record: Record, steps: [Step]) -> List<Change> {
  var changes = List<Change>()
  for step in steps.sorted_by(step => (step.time, step.station)) {
    :amend(ticket, change) = step.action else continue
    if (ticket.station, ticket.number) == (record.stamp.station, record.stamp.number) {
      changes.push(change)
    }
  }

  changes
}

pub fn latest_assay_of(record: Record, steps: [Step]) -> Int? {
  var latest: Int? = none
  for change in amendments_to(record, steps) {
    if change is :assay(phosphate) { latest = phosphate }
  }

  latest
}

// A ticket as its latest correction or void has it, and with its latest assay if that fits.
pub fn final_reading(record: Record, steps: [Step]) -> Movement {
  var reading = record.movement
  for change in amendments_to(record, steps) {
    if change is :rewrite(movement) { reading = movement }
  }

  if reading is :load(pile, Ore { rock, .. })
      and latest_assay_of(record, steps) is some(phosphate)
      and rock >= phosphate {
    return :load(pile, Ore { rock, phosphate })
  }

  reading
}

// The tickets, as if each had been written as its standing amendments say.
pub fn amended_tickets_for(steps: [Step]) -> List<Record> {
  tickets_for(steps).map(record => Record { ..record, movement: final_reading(record, steps) })
}

pub fn replay_everything(unsorted: [Record], pile_count: Size) -> Model {
  records =
    unsorted.sorted_by(record => (record.stamp.time, record.stamp.station, record.stamp.number))
  var piles = List.filled(pile_count, Ore { rock: 0, phosphate: 0 })
  var cargoes = List<Ore>(), shortfalls = List<Int>()
  for record in records {
    (cargo, shortfall) = match record.movement {
      :load(_, ore) => (ore, 0)
      :transfer(from, _, wanted) | :ship(from, wanted) => remove(edit piles[from], wanted)
      :void => (Ore { rock: 0, phosphate: 0 }, 0)
    }

    if record.movement is :load(to, _) | :transfer(_, to, _) {
      piles[to] = Ore {
        rock: piles[to].rock + cargo.rock,
        phosphate: piles[to].phosphate + cargo.phosphate,
      }
    }

    cargoes.push(cargo)
    shortfalls.push(shortfall)
  }

  Model { records, cargoes, shortfalls, piles }
}

fn remove(edit pile: Ore, wanted: Int) -> (Ore, Int) {
  rock = min(wanted, pile.rock)
  var phosphate = 0
  if pile.rock > 0 {
    phosphate = pile.phosphate * rock / pile.rock
    if 2 * (pile.phosphate * rock % pile.rock) >= pile.rock { phosphate += 1 }
  }

  pile = Ore { rock: pile.rock - rock, phosphate: pile.phosphate - phosphate }
  (Ore { rock, phosphate }, wanted - rock)
}
