// A simulated radio network, which delays, reorders, loses and repeats messages.
import random
import ./node { Message }
import ./records { Station, Time }

// If every message were lost, the stations could never agree.
pub type LossPercent = Int where 0 <= it <= 99
pub type Percent = Int where 0 <= it <= 100

pub data Faults { loss: LossPercent, repeats: Percent, max_delay: u32 }

// `lost` includes the messages that were sent while either end was cut off.
pub data Traffic { sent: Size = 0, repeated: Size = 0, lost: Size = 0 }

// `order` settles which comes first of two messages that are due in the same second.
type InFlight { due: Time, order: Size, message: Message }

pub type Network {
  faults: Faults,
  rng: random.Rng,
  cut_off: Set<Station> = Set(),
  in_flight: Heap<InFlight> = Heap(),
  pub readonly traffic: Traffic = Traffic {},
}

pub fn Network.new(faults: Faults, seed: Int) -> Network {
  Network { faults, rng: random.new(seed) }
}

pub fn Network.reaches(self, station: Station) -> Bool { not @cut_off.has(station) }

pub fn Network.disconnect(edit self, station: Station) { @cut_off.add(station) }

pub fn Network.reconnect(edit self, station: Station) { @cut_off.swap_remove(station) }

pub fn Network.send(edit self, now: Time, take message: Message) {
  @traffic.sent += 1
  if not @links(message) or @rng.below(100) < @faults.loss {
    @traffic.lost += 1
    return
  }

  if @rng.below(100) < @faults.repeats {
    @traffic.repeated += 1
    @launch(now, message)
  }

  @launch(now, message)
}

pub fn Network.next_due(self) -> Time? { @in_flight.peek()?.due }

// Takes the message that's due next. Returns none if a disconnection has cut it off on the way.
pub fn Network.deliver(edit self) -> Message? {
  flight = @in_flight.pop(is_sooner) else panic("a message is only delivered when one is due")
  if @links(flight.message) { return flight.message }
  @traffic.lost += 1
  none
}

fn Network.links(self, message: Message) -> Bool { @reaches(message.from) and @reaches(message.to) }

fn Network.launch(edit self, now: Time, take message: Message) {
  due = now + @rng.between(0, @faults.max_delay)
  @in_flight.push(InFlight { due, order: @traffic.sent, message }, is_sooner)
}

fn is_sooner(a: InFlight, b: InFlight) -> Bool { (a.due, a.order) < (b.due, b.order) }
