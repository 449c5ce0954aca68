// Settings for a simulation, and ways to write and generate records and to compare a ledger with
// the model.
import ./entries { Change }
import ./ledger { Ledger }
import ./model { Model, tickets_for }
import ./network { Faults }
import ./ore { Kilograms, Ore }
import ./records { Movement, Pile, Record, Stamp, TicketName }
import ./scenario { Mine, Step }
import ./simulation { Settings }

// Every message arrives, once and at once.
pub const calm = Settings {
  seed: 1,
  faults: Faults { loss: 0, repeats: 0, max_delay: 0 },
  checkpoint_interval: 2,
}

pub fn load_onto(pile: Pile, rock: Kilograms, phosphate: Kilograms) -> Movement {
  :load(pile, Ore { rock, phosphate })
}

// Each of these has its time as its ticket number.
pub fn record_at(time: Size, movement: Movement) -> Record {
  Record { stamp: Stamp { time, station: 0, number: time }, movement }
}

pub fn load(time: Size, pile: Pile, rock: Kilograms, phosphate: Kilograms) -> Record {
  record_at(time, load_onto(pile, rock, phosphate))
}

pub fn transfer(time: Size, from: Pile, to: Pile, rock: Kilograms) -> Record {
  record_at(time, :transfer(from, to, rock))
}

pub fn ship(time: Size, pile: Pile, rock: Kilograms) -> Record {
  record_at(time, :ship(pile, rock))
}

// With so few piles, times and kilograms, records often tie, round, and empty a pile.
pub const pile_count = 4
pub const small_mine = Mine { stations: ["a", "b", "c", "d"], piles: ["e", "f", "g", "h"] }
pub type SmallPile = Int where 0 <= it < pile_count
pub type Small = Int where 0 <= it <= 20
pub type Kind = load | transfer | ship

pub data Sketch {
  time: Small,
  station: SmallPile,
  kind: Kind,
  from: SmallPile,
  to: SmallPile,
  waste: Small,
  phosphate: Small,
}

pub fn Sketch.record(self, number: Size) -> Record {
  rock = @waste + @phosphate
  movement: Movement = match @kind {
    :load => :load(@to, Ore { rock, phosphate: @phosphate })
    :transfer => :transfer(@from, @to, rock)
    :ship => :ship(@from, rock)
  }

  Record { stamp: Stamp { time: @time, station: @station, number }, movement }
}

// A generated time stands for half a minute, so that polls come between the steps.
pub const tick = 30

pub fn Sketch.step(self, keyed_in_after: Small) -> Step {
  Step {
    time: tick * (@time + keyed_in_after),
    station: @station,
    action: :weigh(tick * @time, @record(0).movement),
  }
}

// `pick` chooses the ticket, and the sketch gives the step's time and station and the new reading.
// If the ticket is a load, `assay` takes that reading's place, and may be more than its rock.
pub data AmendmentSketch { pick: Small, sketch: Sketch, is_void: Bool, assay: Small? }

// Adds a valid amendment for each sketch that comes after some weighing.
pub fn with_amendments(steps: [Step], sketches: [AmendmentSketch]) -> List<Step> {
  var all = copy steps
  for amendment in sketches {
    time = 2 * tick * amendment.sketch.time
    issued = tickets_for(steps.filter(step => step.time <= time))
    if issued.is_empty() { continue }
    Record { stamp, movement } = issued[amendment.pick % issued.size]
    kind: Kind = match movement {
      :load(_, _) => :load
      :transfer(_, _, _) => :transfer
      else => :ship
    }

    reading: Movement = if amendment.is_void {
      :void
    } else {
      Sketch { ..amendment.sketch, kind }.record(0).movement
    }

    change: Change = if kind is :load and amendment.assay is some(phosphate) {
      :assay(phosphate)
    } else {
      :rewrite(reading)
    }

    ticket = TicketName { station: stamp.station, number: stamp.number }
    all.push(Step { time, station: amendment.sketch.station, action: :amend(ticket, change) })
  }

  all
}

pub fn expect_agreement(ledger: Ledger, expected: Model) {
  expect ledger.history.records == expected.records
  expect ledger.history.cargoes == expected.cargoes
  for pile, ore in expected.piles { expect ledger.yard.contents(pile) == ore }
  for at, record in expected.records {
    flag = if expected.shortfalls[at] > 0 { some(expected.shortfalls[at]) } else { none }
    expect record.movement.shortfall(ledger.history.cargoes[at]) == flag
  }
}
