// Makes up a scenario. Piles come in pairs: trucks load a raw pile, loaders move that to its blend
// pile, and shipments leave from there. Now and then a transfer goes to another pair's blend.
import random
import ./ore { Ore }
import ./records { Movement, Station, Time }
import ./scenario { Control, Mine, Scenario, Step }

pub type StationCount = Int where it >= 1
pub type PileCount = Int where it >= 2

const minute = 60
const shift_start = 6 * 60 * minute

pub fn generate(seed: Int, stations: StationCount, piles: PileCount, weighings: Size) -> Scenario {
  // The network draws from the same seed, so this takes a stream of its own.
  var rng = random.stream(seed, 1), steps = List<Step>(), now: Time = shift_start
  var back_at = List.filled(stations, 0), stock = List.filled(piles, 0)
  for _ in 0..weighings {
    now += rng.between(0, 10 * minute)
    station = rng.below(stations)
    if now > back_at[station] and rng.chance(0.1) {
      back_at[station] = now + rng.between(10 * minute, 90 * minute)
      steps.extend(outage(edit rng, station, now, back_at[station]))
    }

    weighed_at = if rng.chance(0.03) { now - rng.between(minute, 120 * minute) } else { now }
    steps.push(Step {
      time: now,
      station,
      action: :weigh(weighed_at, movement(edit rng, edit stock)),
    })
  }

  steps.sort_by(step => step.time)
  mine = Mine {
    stations: List.filled_by(stations, station => "scale{station + 1}"),
    piles: List.filled_by(
      piles,
      pile => "{if pile % 2 == 0 { "raw" } else { "blend" }}{pile / 2 + 1}",
    ),
  }

  Scenario { mine, steps }
}

fn outage(edit rng: random.Rng, station: Station, from: Time, until: Time) -> [Step; 2] {
  (start, end) = if rng.chance(0.3) {
    (Control.crash, Control.restart)
  } else {
    (Control.disconnect, Control.reconnect)
  }

  [
    Step { time: from, station, action: :control(start) },
    Step { time: until, station, action: :control(end) },
  ]
}

// `stock` is the rock that's really in each pile. Loaders seldom ask for more than that, so most
// removals that look short are waiting for a late record.
fn movement(edit rng: random.Rng, edit stock: List<Int>) -> Movement {
  raw = 2 * rng.below((stock.size + 1) / 2)
  blend = if raw + 1 < stock.size and rng.chance(0.9) {
    raw + 1
  } else {
    2 * rng.below(stock.size / 2) + 1
  }

  rock = rng.between(20_000, 60_000)
  if rng.chance(if stock[blend] >= rock { 0.4 } else { 0.02 }) {
    stock[blend] -= min(rock, stock[blend])
    :ship(blend, rock)
  } else if stock[raw] >= rock and rng.chance(0.6) {
    stock[raw] -= rock
    stock[blend] += rock
    :transfer(raw, blend, rock)
  } else {
    stock[raw] += rock
    :load(raw, Ore { rock, phosphate: rng.between(rock * 15 / 100, rock * 38 / 100) })
  }
}
