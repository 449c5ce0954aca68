// Compares each station's final figures with a replay of every weighing from the start.
import ./ledger { Ledger }
import ./records { Record, Stamp, Station }
import ./scenario { Mine, Scenario }
import ./simulation { Simulation }

// Returns the records that every station should end with. They come from the scenario and not from
// the nodes, so that a weighing that no node ever took in is missed too.
pub fn weighings_of(scenario: Scenario) -> List<Record> {
  var issued = List.filled(scenario.mine.stations.size, Size(0)), weighings = List<Record>()
  for step in scenario.steps.sorted_by(step => step.time) {
    :weigh(time, movement) = step.action else continue
    issued[step.station] += 1
    stamp = Stamp { time, station: step.station, ticket: issued[step.station] }
    weighings.push(Record { stamp, movement })
  }

  weighings
}

// Returns the stations that are down, or whose figures differ.
pub fn disagreeing_stations(
  mine: Mine,
  simulation: Simulation,
  weighings: [Record],
) -> List<Station> {
  // A station only passes if it has each weighing exactly once. A ledger's own claims then
  // say that its figures are those of a full replay.
  claim every station in 0..mine.stations.size {
    result.has(station)
      or (simulation.ledger(station) is some(ledger)
        and is_permutation(ledger.history.records, weighings))
  }

  // Nothing is late for an empty ledger, so this uses no checkpoint and no partial replay.
  var expected = Ledger(Int.max_value())
  _ = expected.merge(weighings)

  var disagreeing = List<Station>()
  for station in 0..mine.stations.size {
    agrees =
      simulation.ledger(station) is some(ledger) and have_same_figures(mine, ledger, expected)
    if not agrees { disagreeing.push(station) }
  }

  disagreeing
}

fn have_same_figures(mine: Mine, a: Ledger, b: Ledger) -> Bool {
  for pile in 0..mine.piles.size {
    if a.yard.contents(pile) != b.yard.contents(pile) { return false }
  }

  a.history.records == b.history.records and a.history.cargoes == b.history.cargoes
}
