import ./helpers { load }
import ./network { Faults }
import ./parser
import ./simulation { Settings }

test "the audit notices a weighing that's missing, extra or different" {
  scenario = parser.parse("stations a b\npiles x\n00:00:01 a load x 100 30")
  faults = Faults { loss: 0, repeats: 0, max_delay: 0 }
  var simulation = Simulation(scenario, Settings { seed: 1, faults, checkpoint_interval: 1 })
  weighing = load(1, 0, 100, 30)
  expect disagreeing_stations(scenario.mine, simulation, [weighing]) == [0, 1]

  simulation.run(_ => {})
  expect disagreeing_stations(scenario.mine, simulation, [weighing]).is_empty()
  expect disagreeing_stations(scenario.mine, simulation, []) == [0, 1]
  expect disagreeing_stations(scenario.mine, simulation, [load(1, 0, 100, 31)]) == [0, 1]
}
