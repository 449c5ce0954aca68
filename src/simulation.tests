import ./audit
import ./helpers {
  AmendmentSketch, Sketch, Small, SmallPile, calm, expect_agreement, pile_count, small_mine, tick,
  with_amendments,
}
import ./model { amended_tickets_for, replay_everything }
import ./parser
import ./scenario { Control }

const rough = Faults { loss: 50, repeats: 50, max_delay: 200 }

type Plan = weigh(Sketch, keyed_in_after: Small) | control(time: Small, station: SmallPile, Control)

fn Plan.step(self) -> Step {
  match self {
    :weigh(sketch, wait) => sketch.step(wait)
    :control(time, station, control) => Step {
      time: tick * time,
      station,
      action: :control(control),
    }
  }
}

test "whatever fails, every station ends with every entry, and with the model's figures" (
  plans: List<Plan>,
  sketches: List<AmendmentSketch>,
  seed: Int,
) {
  var steps = plans.map(plan => plan.step())
  if each(false, true) { steps = with_amendments(steps, sketches) }
  scenario = Scenario { mine: small_mine, steps }
  var simulation = Simulation(scenario, Settings { ..calm, seed, faults: each(calm.faults, rough) })
  simulation.run()
  expected = replay_everything(amended_tickets_for(steps), pile_count)
  for station in 0..4 {
    node = simulation.node(station) else panic("it's still down")
    expect_agreement(node.ledger, expected)
    expect node.entries().count(entry => entry is :amendment(_)) == steps.size - plans.size
  }

  expect audit.disagreeing_stations(small_mine, simulation, audit.entries_of(scenario)).is_empty()
}

// Returns the rock in the pile at each `show`, and then at port when all is over.
fn rock_shown(steps: Str, settings: Settings = calm) -> List<Int?> {
  var simulation = Simulation(parser.parse("stations pit port\npiles north\n{steps}"), settings)
  simulation.run()
  var shown = List<Int?>()
  for call in Observer.observe.calls {
    if call.args.event.happening is :shown(yard) { shown.push(yard?.contents(0).rock) }
  }

  shown.push(simulation.ledger(1)?.yard.contents(0).rock)
  shown
}

test "a disconnected station keeps weighing, and the others hear when it's back" {
  steps = """
    08:00 pit disconnect
    08:10 pit load north 100 30
    09:00 pit show
    09:00 port show
    09:00 pit reconnect
    09:02 port show
    """
  expect rock_shown(steps) == [100, 0, 100, 100]
}

test "a crash loses neither an unsent weighing nor one that's made while the node is down" {
  steps = """
    08:00 pit disconnect
    08:10 pit load north 100 30
    08:10 pit crash
    08:20 pit load north 50 10
    08:30 pit show
    """
  expect rock_shown(steps) == [none, 150]
}

test "nodes poll once a minute, or once in twice the delay if that's longer" {
  (max_delay, period) = each((u32(0), 60), (u32(30), 60), (u32(31), 62))
  settings = Settings { ..calm, faults: Faults { ..calm.faults, max_delay } }
  expect Simulation(Scenario { mine: small_mine, steps: [] }, settings).poll_period == period
}

test "the worst network and the latest time still come to an end" {
  faults = Faults { loss: 99, repeats: 100, max_delay: u32.max_value() }
  steps = "00:00 pit load north 100 30\n4294967295:59:59 pit load north 1 1"
  expect rock_shown(steps, Settings { ..calm, faults }) == [101]
}
