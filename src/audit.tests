import ./helpers { calm, load }
import ./parser
import ./scenario { Step }
import ./simulation { Settings }

const settings = Settings { ..calm, checkpoint_interval: 1 }

test "the audit notices a weighing that's missing, extra or different" {
  scenario = parser.parse("stations a b\npiles x\n00:00:01 a load x 100 30")
  var simulation = Simulation(scenario, settings)
  weighing = Entry.weighing(load(1, 0, 100, 30))
  expect disagreeing_stations(scenario.mine, simulation, [weighing]) == [0, 1]

  simulation.run()
  expect disagreeing_stations(scenario.mine, simulation, [weighing]).is_empty()
  expect disagreeing_stations(scenario.mine, simulation, []) == [0, 1]
  expect disagreeing_stations(scenario.mine, simulation, [:weighing(load(1, 0, 100, 31))]) == [0, 1]
}

test "the weighings are numbered as they reach each station, even while it's down" {
  text = """
    stations a b
    piles x
    03:00 b ship x 3 weighed 00:30
    01:00 b crash
    02:00 b ship x 1
    02:00 b ship x 2
    02:30 a ship x 4
    """
  weighings = entries_of(parser.parse(text)).map(entry => {
    :weighing(record) = entry else panic("nothing is amended")
    record
  })

  expect weighings.map(record => record.movement.weight()) == [1, 2, 4, 3]
  expect weighings.map(record => record.stamp) == [
    Stamp { time: 7200, station: 1, number: 1 },
    Stamp { time: 7200, station: 1, number: 2 },
    Stamp { time: 9000, station: 0, number: 1 },
    Stamp { time: 1800, station: 1, number: 3 },
  ]
}

test "the audit notices an amendment that's missing, extra or different, even if it's outranked" {
  scenario = Scenario {
    mine: Mine { stations: ["a", "b"], piles: ["x"] },
    steps: [
      Step { time: 1, station: 0, action: :weigh(1, :ship(0, 5)) },
      Step {
        time: 2,
        station: 1,
        action: :amend(TicketName { station: 0, number: 1 }, :rewrite(:void)),
      },
      Step {
        time: 3,
        station: 0,
        action: :amend(TicketName { station: 0, number: 1 }, :rewrite(:ship(0, 6))),
      },
    ],
  }

  var simulation = Simulation(scenario, settings)
  simulation.run()
  entries = entries_of(scenario)
  expect disagreeing_stations(scenario.mine, simulation, entries).is_empty()

  [weighing, :amendment(outranked), :amendment(standing)] = entries else panic("there are three")
  lost = Amendment { ..outranked, rank: Rank { ..outranked.rank, number: 2 } }
  different = Amendment { ..outranked, change: :rewrite(:ship(0, 7)) }
  others: List<List<Amendment>> = [[outranked, lost, standing], [standing], [different, standing]]
  for amendments in others {
    listed = [weighing] + amendments.map(amendment => Entry.amendment(amendment))
    expect disagreeing_stations(scenario.mine, simulation, listed) == [0, 1]
  }
}
