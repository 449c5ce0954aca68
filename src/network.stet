// A simulated radio network, which delays, reorders, loses and repeats messages.
import random
import ./node { Message }
import ./records { Station, Time }

// If every message were lost, the stations could never agree.
pub type LossPercent = Int where 0 <= it <= 99
pub type Percent = Int where 0 <= it <= 100

pub data Faults { loss: LossPercent, repeats: Percent, max_delay: u32 }

// `lost` includes the messages that were sent while either end was cut off.
pub data Traffic { sent: Size = 0, repeated: Size = 0, lost: Size = 0 }

type InFlight {
  due: Time,
  order: Size,  // This settles which comes first of two messages that are due in the same second.
  message: Message,
  repeat_after: u32? = none,  // A repeat takes no room of its own while the first is on its way.
}

pub type Network {
  faults: Faults,
  rng: random.Rng,
  cut_off: Set<Station> = Set(),
  in_flight: Heap<InFlight> = Heap(),
  pub readonly traffic: Traffic = Traffic {},
}

pub fn Network.new(faults: Faults, seed: Int) -> Network {
  Network { faults, rng: random.new(seed) }
}

pub fn Network.reaches(self, station: Station) -> Bool { not @cut_off.has(station) }

pub fn Network.disconnect(edit self, station: Station) { @cut_off.add(station) }

pub fn Network.reconnect(edit self, station: Station) { @cut_off.swap_remove(station) }

pub fn Network.send(edit self, now: Time, take message: Message) {
  @traffic.sent += 1
  if not @links(message) or @rng.below(100) < @faults.loss {
    @traffic.lost += 1
    return
  }

  is_repeated = @rng.below(100) < @faults.repeats
  var flight = InFlight { due: @draw_arrival(now), order: @traffic.sent, message }
  if is_repeated {
    @traffic.repeated += 1
    other = @draw_arrival(now)
    flight.repeat_after = u32((other - flight.due).abs())
    flight.due = min(flight.due, other)
  }

  @in_flight.push(flight, is_sooner)
}

pub fn Network.next_due(self) -> Time? { @in_flight.peek()?.due }

// Takes the message that's due next. Returns none if a disconnection has cut it off on the way.
pub fn Network.deliver(edit self) -> Message? {
  flight = @in_flight.pop(is_sooner) else panic("a message is only delivered when one is due")
  if flight.repeat_after is some(wait) {
    @in_flight.push(InFlight { ..flight, due: flight.due + wait, repeat_after: none }, is_sooner)
  }

  if @links(flight.message) { return flight.message }
  @traffic.lost += 1
  none
}

fn Network.links(self, message: Message) -> Bool { @reaches(message.from) and @reaches(message.to) }

fn Network.draw_arrival(edit self, now: Time) -> Time { now + @rng.between(0, @faults.max_delay) }

fn is_sooner(a: InFlight, b: InFlight) -> Bool { (a.due, a.order) < (b.due, b.order) }
