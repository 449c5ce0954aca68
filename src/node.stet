// The rules that each station's node follows. A node sends each of its weighings to every peer
// once, and makes up for whatever is lost by asking its peers, in turn, for the records that it
// lacks.
import ./history { Interval }
import ./journal { Counts, Journal }
import ./ledger { Ledger }
import ./records { Movement, Record, Stamp, Station, Time }
import ./replay { Replay }

pub type Body =
  | request(Counts)  // The sender has this many tickets from each station, and wants the rest.
  | records(List<Record>)

pub data Message { from: Station, to: Station, body: Body }

// What a node sends in response to an event, and what it had to replay.
pub data Reaction { messages: List<Message> = [], replay: Replay? = none }

pub type Node {
  station: Station,
  pub readonly journal: Journal,
  pub readonly ledger: Ledger,
  polls: Size = 0,
}

pub fn Node.new(station: Station, station_count: Size, interval: Interval) -> Node {
  Node { station, journal: Journal(station_count), ledger: Ledger(interval) }
}

// Gives a weighing the station's next ticket number.
pub fn Node.weigh(edit self, time: Time, movement: Movement) -> (Record, Reaction) {
  stamp = Stamp { time, station: @station, ticket: @journal.counts()[@station] + 1 }
  record = Record { stamp, movement }
  messages = @peers().map(peer => Message { from: @station, to: peer, body: :records([record]) })
  (record, Reaction { messages, replay: @learn([record]) })
}

pub fn Node.receive(edit self, message: Message) -> Reaction {
  match message.body {
    :records(records) => Reaction { replay: @learn(records) }
    :request(counts) => {
      lacking = @journal.beyond(counts)
      if lacking.is_empty() { return Reaction {} }
      Reaction { messages: [Message { from: @station, to: message.from, body: :records(lacking) }] }
    }
  }
}

// Asks the next peer for what this node lacks. Returns none if it has no peers.
pub fn Node.poll(edit self) -> Message? {
  peers = @peers()
  if peers.is_empty() { return none }
  peer = peers[(@station + @polls) % peers.size]
  @polls += 1
  Message { from: @station, to: peer, body: :request(@journal.counts()) }
}

fn Node.peers(self) -> List<Station> {
  List
    .filled_by(@journal.station_count(), station => Station(station))
    .filter(station => station != @station)
}

fn Node.learn(edit self, records: [Record]) -> Replay? {
  var accepted = List<Record>()
  for record in records {
    if @journal.accept(record) { accepted.push(record) }
  }

  @ledger.merge(accepted)
}
