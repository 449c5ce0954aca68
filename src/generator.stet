// Makes up a scenario. Piles come in pairs: trucks load a raw pile, loaders move that to its blend
// pile, and shipments leave from there. Now and then a transfer goes to another pair's blend.
import random
import ./ore { Kilograms, Ore }
import ./records { Movement, Station, TicketName, Time }
import ./scenario { Control, Mine, Scenario, Step }

pub type StationCount = Int where it >= 1
pub type PileCount = Int where it >= 2

const minute = 60
const shift_start = 6 * 60 * minute

pub fn generate(
  seed: Int,
  stations: StationCount,
  piles: PileCount,
  weighings: Size,
  amendments: Size = 0,
) -> Scenario {
  require amendments == 0 or weighings > 0

  // The network draws from the same seed, so this takes a stream of its own.
  var rng = random.stream(seed, 1), steps = List<Step>(), now: Time = shift_start
  var back_at = List.filled(stations, 0), stock = List.filled(piles, 0)
  for _ in 0..weighings {
    now += rng.between(0, 10 * minute)
    station = rng.below(stations)
    if now > back_at[station] and rng.chance(0.1) {
      back_at[station] = now + rng.between(10 * minute, 90 * minute)
      steps.extend(outage(edit rng, station, now, back_at[station]))
    }

    weighed_at = if rng.chance(0.03) { now - rng.between(minute, 120 * minute) } else { now }
    steps.push(Step {
      time: now,
      station,
      action: :weigh(weighed_at, movement(edit rng, edit stock)),
    })
  }

  steps.sort_by(step => step.time)
  if amendments > 0 {
    steps.extend(amendments_to(edit rng, steps, stations, piles, amendments))
    steps.sort_by(step => step.time)
  }

  mine = Mine {
    stations: List.filled_by(stations, station => "scale{station + 1}"),
    piles: List.filled_by(
      piles,
      pile => "{if pile % 2 == 0 { "raw" } else { "blend" }}{pile / 2 + 1}",
    ),
  }

  Scenario { mine, steps }
}

fn outage(edit rng: random.Rng, station: Station, from: Time, until: Time) -> [Step; 2] {
  (start, end) = if rng.chance(0.3) {
    (Control.crash, Control.restart)
  } else {
    (Control.disconnect, Control.reconnect)
  }

  [
    Step { time: from, station, action: :control(start) },
    Step { time: until, station, action: :control(end) },
  ]
}

// `stock` is the rock that's really in each pile. Loaders seldom ask for more than that, so most
// removals that look short are waiting for a late record.
fn movement(edit rng: random.Rng, edit stock: List<Int>) -> Movement {
  raw = 2 * rng.below((stock.size + 1) / 2)
  blend = if raw + 1 < stock.size and rng.chance(0.9) {
    raw + 1
  } else {
    2 * rng.below(stock.size / 2) + 1
  }

  rock = weight(edit rng)
  if rng.chance(if stock[blend] >= rock { 0.4 } else { 0.02 }) {
    stock[blend] -= min(rock, stock[blend])
    :ship(blend, rock)
  } else if stock[raw] >= rock and rng.chance(0.6) {
    stock[raw] -= rock
    stock[blend] += rock
    :transfer(raw, blend, rock)
  } else {
    stock[raw] += rock
    :load(raw, truckload(edit rng, rock))
  }
}

fn weight(edit rng: random.Rng) -> Kilograms { rng.between(20_000, 60_000) }

fn truckload(edit rng: random.Rng, rock: Kilograms) -> Ore {
  Ore { rock, phosphate: rng.between(rock * 15 / 100, rock * 38 / 100) }
}

type Issued { time: Time, ticket: TicketName, movement: Movement }

// `steps` have to be in order, since that's what gives their tickets their numbers.
fn amendments_to(
  edit rng: random.Rng,
  steps: [Step],
  stations: StationCount,
  piles: PileCount,
  count: Size,
) -> List<Step> {
  var numbers = List.filled(stations, Size(0)), issued = List<Issued>()
  for step in steps {
    :weigh(_, movement) = step.action else continue
    numbers[step.station] += 1
    ticket = TicketName { station: step.station, number: numbers[step.station] }
    issued.push(Issued { time: step.time, ticket, movement })
  }

  var amendments = List<Step>(), target = issued[0]
  for at in 0..count {
    // The second of every four competes with the one before it.
    if at % 4 != 1 { target = issued[rng.below(issued.size)] }
    amendments.push(Step {
      time: target.time + rng.between(0, 240 * minute),
      station: rng.below(stations),
      action: :amend(target.ticket, :rewrite(amended(edit rng, target.movement, piles))),
    })
  }

  amendments
}

// Most amendments correct just the weights. Some change a pile too, and some void the ticket.
fn amended(edit rng: random.Rng, first_keyed: Movement, piles: PileCount) -> Movement {
  if rng.chance(0.25) { return :void }
  rock = weight(edit rng)

  // Shifting both of a transfer's piles alike keeps them different.
  shift = if rng.chance(0.2) { rng.between(1, piles - 1) } else { 0 }
  match first_keyed {
    :load(to, _) => :load((to + shift) % piles, truckload(edit rng, rock))
    :transfer(from, to, _) => :transfer((from + shift) % piles, (to + shift) % piles, rock)
    :ship(from, _) => :ship((from + shift) % piles, rock)
    :void => panic("no ticket is issued void")
  }
}
