// Checks that each station has every weighing and amendment, and compares its final figures with a
// replay of the amended tickets from the start.
import ./entries { Amendment, Entry, Rank }
import ./ledger { Ledger }
import ./node { Node }
import ./ore { Kilograms }
import ./records { Movement, Record, Stamp, Station, TicketName }
import ./scenario { Mine, Scenario }
import ./simulation { Simulation }

// Returns the weighings and amendments that every station should end with. They come from the
// scenario and not from the nodes, so that one that no node ever took in is missed too.
pub fn entries_of(scenario: Scenario) -> List<Entry> {
  var weighed = List.filled(scenario.mine.stations.size, Size(0))
  var amended = List.filled(scenario.mine.stations.size, Size(0))
  var entries = List<Entry>()
  for step in scenario.steps.sorted_by(step => step.time) {
    station = step.station
    match step.action {
      :weigh(weighed_at, movement) => {
        weighed[station] += 1
        stamp = Stamp { time: weighed_at, station, number: weighed[station] }
        entries.push(:weighing(Record { stamp, movement }))
      }
      :amend(ticket, change) => {
        amended[station] += 1
        rank = Rank { time: step.time, station, number: amended[station] }
        entries.push(:amendment(Amendment { rank, ticket, change }))
      }
      :control(_) => {}
    }
  }

  entries
}

spec fn has_just(node: Node, entries: [Entry]) -> Bool {
  every entry: Entry {
    entries.count_of(entry) == if node.has(entry) { 1 } else { 0 }
  }
}

// Returns the stations that are down, that lack an entry or have another, or whose figures differ.
pub fn disagreeing_stations(
  mine: Mine,
  simulation: Simulation,
  take entries: List<Entry>,
) -> List<Station> {
  // A station only passes if it has each weighing and each amendment, and no others. A node's own
  // claims then say that its figures are those of a full replay of the amended tickets.
  claim every station in 0..mine.stations.size {
    result.has(station) or (simulation.node(station) is some(node) and has_just(node, old entries))
  }

  // Nothing is late for an empty ledger, so this uses no checkpoint and no partial replay.
  var expected = Ledger(Int.max_value())
  _ = expected.merge(as_amended(entries))

  // This is the order in which a node lists its own.
  entries.sort_by(entry => (entry.series(), entry.number()))

  var disagreeing = List<Station>()
  for station in 0..mine.stations.size {
    agrees = simulation.node(station) is some(node)
      and node.entries() == entries
      and have_same_figures(mine, node.ledger, expected)
    if not agrees { disagreeing.push(station) }
  }

  disagreeing
}

// This doesn't ask a journal which amendments stand, since that's one of the things to check.
fn as_amended(entries: [Entry]) -> List<Record> {
  var records = List<Record>(), amendments = List<Amendment>()
  for entry in entries {
    match entry {
      :weighing(record) => records.push(record)
      :amendment(amendment) => amendments.push(amendment)
    }
  }

  var rewrites = Map<TicketName, Movement>(), assays = Map<TicketName, Kilograms>()
  for amendment in amendments.sorted_by(amendment => amendment.rank) {
    match amendment.change {
      :rewrite(movement) => rewrites[amendment.ticket] = movement
      :assay(phosphate) => assays[amendment.ticket] = phosphate
    }
  }

  for edit record in records {
    ticket = record.stamp.ticket()
    if rewrites.get(ticket) is some(movement) { record.movement = movement }
    if assays.get(ticket) is some(phosphate) {
      record.movement = record.movement.assayed(phosphate)
    }
  }

  records
}

fn have_same_figures(mine: Mine, a: Ledger, b: Ledger) -> Bool {
  for pile in 0..mine.piles.size {
    if a.yard.contents(pile) != b.yard.contents(pile) { return false }
  }

  a.history.records == b.history.records and a.history.cargoes == b.history.cargoes
}
