// Checks that each station has every weighing and amendment, and compares its final figures with a
// replay of the amended tickets from the start.
import ./entries { Amendment, Entry, Rank }
import ./ledger { Ledger }
import ./node { Node }
import ./ore { Kilograms }
import ./records { Movement, Record, Stamp, Station, TicketName }
import ./scenario { Mine, Scenario }
import ./simulation { Simulation }

// Returns the tickets that every station should end with, as first keyed. They come from the
// scenario and not from the nodes, so that a weighing that no node ever took in is missed too.
pub fn weighings_of(scenario: Scenario) -> List<Record> {
  var issued = List.filled(scenario.mine.stations.size, Size(0)), weighings = List<Record>()
  for step in scenario.steps.sorted_by(step => step.time) {
    :weigh(time, movement) = step.action else continue
    issued[step.station] += 1
    stamp = Stamp { time, station: step.station, number: issued[step.station] }
    weighings.push(Record { stamp, movement })
  }

  weighings
}

// The same, for the amendments.
pub fn amendments_of(scenario: Scenario) -> List<Amendment> {
  var made = List.filled(scenario.mine.stations.size, Size(0)), amendments = List<Amendment>()
  for step in scenario.steps
      .filter(step => step.action is :amend(_, _))
      .sorted_by(step => step.time) {
    :amend(ticket, change) = step.action else continue
    made[step.station] += 1
    rank = Rank { time: step.time, station: step.station, number: made[step.station] }
    amendments.push(Amendment { rank, ticket, change })
  }

  amendments
}

spec fn times_listed(entry: Entry, weighings: [Record], amendments: [Amendment]) -> Int {
  match entry {
    :weighing(record) => weighings.count_of(record)
    :amendment(amendment) => amendments.count_of(amendment)
  }
}

spec fn has_just(node: Node, weighings: [Record], amendments: [Amendment]) -> Bool {
  every entry: Entry {
    times_listed(entry, weighings, amendments) == if node.has(entry) { 1 } else { 0 }
  }
}

// Returns the stations that are down, that lack an entry or have another, or whose figures differ.
pub fn disagreeing_stations(
  mine: Mine,
  simulation: Simulation,
  weighings: [Record],
  amendments: [Amendment],
) -> List<Station> {
  // A station only passes if it has each weighing and each amendment, and no others. A node's own
  // claims then say that its figures are those of a full replay of the amended tickets.
  claim every station in 0..mine.stations.size {
    result.has(station)
      or (simulation.node(station) is some(node) and has_just(node, weighings, amendments))
  }

  // Nothing is late for an empty ledger, so this uses no checkpoint and no partial replay.
  var expected = Ledger(Int.max_value())
  _ = expected.merge(as_amended(weighings, amendments))
  entries = in_journal_order(weighings, amendments)

  var disagreeing = List<Station>()
  for station in 0..mine.stations.size {
    agrees = simulation.node(station) is some(node)
      and node.entries() == entries
      and have_same_figures(mine, node.ledger, expected)
    if not agrees { disagreeing.push(station) }
  }

  disagreeing
}

fn in_journal_order(weighings: [Record], amendments: [Amendment]) -> List<Entry> {
  claim every entry: Entry {
    result.count_of(entry) == times_listed(entry, weighings, amendments)
  }

  var entries = weighings.map(record => Entry.weighing(record))
    + amendments.map(amendment => Entry.amendment(amendment))
  entries.sort_by(entry => (entry.series(), entry.number()))
  entries
}

// This doesn't ask a journal which amendments stand, since that's one of the things to check.
fn as_amended(weighings: [Record], amendments: [Amendment]) -> List<Record> {
  var rewrites = Map<TicketName, Movement>(), assays = Map<TicketName, Kilograms>()
  for amendment in amendments.sorted_by(amendment => amendment.rank) {
    match amendment.change {
      :rewrite(movement) => rewrites[amendment.ticket] = movement
      :assay(phosphate) => assays[amendment.ticket] = phosphate
    }
  }

  weighings.map(record => {
    movement = rewrites.get(record.stamp.ticket()) else record.movement
    phosphate = assays.get(record.stamp.ticket()) else return Record { ..record, movement }
    Record { ..record, movement: movement.assayed(phosphate) }
  })
}

fn have_same_figures(mine: Mine, a: Ledger, b: Ledger) -> Bool {
  for pile in 0..mine.piles.size {
    if a.yard.contents(pile) != b.yard.contents(pile) { return false }
  }

  a.history.records == b.history.records and a.history.cargoes == b.history.cargoes
}
