// The rules that each station's node follows. A node sends each of its weighings and amendments to
// every peer once, and makes up for whatever is lost by asking its peers, in turn, for the entries
// that it lacks.
part node_terms, node_theorems

import ./entries { Amendment, Change, Entry, Rank, amendment_series, mentions, ticket_series }
import ./history { Interval }
import ./journal { Counts, Journal, covers, resumes_from }
import ./ledger { Ledger }
import ./ore { Kilograms, Ore }
import ./records { Movement, Pile, Record, Stamp, Station, TicketName, Time }
import ./replay { Replay, late_among, reports_changes }

pub type Body =
  | request(Counts)  // The sender has this many entries from each series, and wants the rest.
  | entries(List<Entry>)

// A restart sends all of its paper to every peer at once, so messages that say the same thing share
// one body.
pub data Message { from: Station, to: Station, body: Frozen<Body> }

// What a node sends in response to an event, and what it had to replay.
pub data Reaction { messages: List<Message> = [], replay: Replay? = none }

// All that survives a crash. An entry is in the journal before the node uses it or sends it on.
pub type Disk {
  station: Station,
  journal: Journal,
  snapshot: Ledger,         // A recent copy of the ledger, with its checkpoints.
  snapshot_counts: Counts,  // What the journal held when that was saved.
}
  claim @journal.has_reached(@snapshot_counts)
  claim @journal.agrees_up_to(@snapshot_counts, @snapshot.history.records)

pub type Node { disk: Disk, pub readonly ledger: Ledger, polls: Size = 0 }
  // The ledger has each of the journal's tickets as it now reads, and no others, even after a
  // crash.
  claim every record: Record {
    @ledger.history.records.has(record) == @disk.journal.reads(record)
  }
  // It stays the same station, with the same peers.
  claim every method {
    @disk.station == old @disk.station
      and @disk.journal.station_count() == (old @disk.journal).station_count()
  }
  // A node never forgets a weighing or an amendment.
  claim every method {
    every entry: Entry {
      @disk.journal.has(entry) or not (old @disk.journal).has(entry)
    }
  }

// Where a restarted node found its records, and what it replayed to put them together.
pub data Recovery { from_snapshot: Size, from_journal: Size, replay: Replay? }

pub fn Recovery.replayed(self) -> Int { @from_journal + (@replay?.replayed else 0) }

pub fn Node.new(station: Station, station_count: Size, interval: Interval) -> Node {
  claim result.disk.station == station and result.disk.journal.station_count() == station_count
  claim every entry: Entry { not result.has(entry) }

  journal = Journal(station_count)
  disk = Disk { station, journal, snapshot: Ledger(interval), snapshot_counts: journal.counts() }
  Node { disk, ledger: Ledger(interval) }
}

pub fn Node.crash(take self) -> Disk {
  claim result.station == old @disk.station and result.journal == old @disk.journal

  @disk
}

pub fn Disk.restart(take self) -> (Node, Recovery) {
  claim result.0.disk.station == old @station and result.0.disk.journal == old @journal

  var ledger = @snapshot
  unsaved = @journal.beyond(@snapshot_counts)
  replay = catch_up(edit ledger, @journal, unsaved)
  from_journal = unsaved.count(entry => entry is :weighing(_))
  recovery = Recovery { from_snapshot: @snapshot.size(), from_journal, replay }
  (Node { disk: self, ledger }, recovery)
}

pub fn Node.counts(self) -> Counts { @disk.journal.counts() }

pub fn Node.standing_assay(self, ticket: TicketName) -> Kilograms? {
  @disk.journal.standing_assay(ticket)
}

// Returns every weighing and amendment that the node has, one series after another.
pub fn Node.entries(self) -> List<Entry> {
  claim every entry: Entry {
    result.count_of(entry) == if @has(entry) { 1 } else { 0 }
  }

  @disk.journal.beyond(List.filled(@counts().size, Size(0)))
}

// Gives a weighing the station's next ticket number.
pub fn Node.weigh(edit self, time: Time, movement: Movement) -> (Record, Reaction) {
  claim result.1.reports(old self, self)
  claim spares_other_piles(result.1.replay, old @ledger, @ledger)
  claim @vouches_for(result.1.messages)
  claim result.0.movement == movement
  claim result.0.stamp.time == time and result.0.stamp.station == @disk.station

  // The weighing is always accepted, as a new record, and nothing else is added.
  claim @gained_only(old self, :weighing(result.0))
  claim @tells_every_peer(result.1.messages, :weighing(result.0))

  number = @disk.journal.next_number(ticket_series(@disk.station))
  record = Record { stamp: Stamp { time, station: @disk.station, number }, movement }
  (record, @key_in(:weighing(record)))
}

// Corrects, voids or assays any station's ticket. If that hasn't arrived, the amendment waits.
pub fn Node.amend(
  edit self,
  time: Time,
  ticket: TicketName,
  change: Change,
) -> (Amendment, Reaction) {
  claim result.1.reports(old self, self)
  claim spares_other_piles(result.1.replay, old @ledger, @ledger)
  claim @vouches_for(result.1.messages)
  claim result.0.ticket == ticket and result.0.change == change
  claim result.0.rank.time == time and result.0.rank.station == @disk.station

  // The amendment is always accepted, as a new one, and nothing else is added.
  claim @gained_only(old self, :amendment(result.0))
  claim @tells_every_peer(result.1.messages, :amendment(result.0))

  // It's numbered after the station's earlier ones, so it outranks those of the same second.
  claim every earlier: Amendment {
    if (old self).has(:amendment(earlier)) and earlier.rank.station == @disk.station {
      earlier.rank.number < result.0.rank.number
    }
  }

  number = @disk.journal.next_number(amendment_series(@disk.station))
  amendment = Amendment { rank: Rank { time, station: @disk.station, number }, ticket, change }
  (amendment, @key_in(:amendment(amendment)))
}

fn Node.key_in(edit self, entry: Entry) -> Reaction {
  body = Frozen.of(Body.entries([entry]))
  messages = @peers().map(peer => @message(peer, body))
  Reaction { messages, replay: @learn([entry]) }
}

pub fn Node.receive(edit self, message: Message) -> Reaction {
  claim result.reports(old self, self)
  claim spares_other_piles(result.replay, old @ledger, @ledger)
  claim @vouches_for(result.messages)

  // A node learns only what it's sent.
  claim every entry: Entry {
    not @has(entry) or (old self).has(entry) or (message.body is :entries(sent) and sent.has(entry))
  }

  // It accepts the next ticket or amendment from any station, and any run of them that leaves no
  // gap.
  claim if message.body is :entries([entry]) and (old @disk.journal).awaits(entry) { @has(entry) }

  claim if message.body is :entries(sent) { @disk.journal.took_in(old @disk.journal, sent) }

  // A request is answered with just the entries that its sender lacks, in an order that it accepts.
  claim if message.body is :request(counts) {
    match result.messages {
      [] => every entry: Entry { not @has(entry) or covers(counts, entry) }
      [answer] =>
        answer.to == message.from and answer.body is :entries(sent) and @has_beyond(counts, sent)
      else => false
    }
  }

  match message.body {
    :entries(entries) => Reaction { replay: @learn(entries) }
    :request(counts) => {
      lacking = @disk.journal.beyond(counts)
      if lacking.is_empty() { return Reaction {} }
      Reaction { messages: [@message(message.from, Frozen.of(:entries(lacking)))] }
    }
  }
}

// Asks the next peer for what this node lacks. Returns none if it has no peers.
pub fn Node.poll(edit self) -> Message? {
  claim identical(@ledger, old @ledger)

  peers = @peers()
  if peers.is_empty() { return none }
  peer = peers[(@disk.station + @polls) % peers.size]
  @polls += 1
  @message(peer, Frozen.of(:request(@counts())))
}

fn Node.message(self, to: Station, take body: Frozen<Body>) -> Message {
  Message { from: @disk.station, to, body }
}

fn Node.peers(self) -> List<Station> {
  var peers = List.filled_by(@disk.journal.station_count(), station => Station(station))
  peers.retain(station => station != @disk.station)
  peers
}

fn Node.learn(edit self, entries: [Entry]) -> Replay? {
  claim reports_changes(result?.revisions else [], old @ledger.history, @ledger.history)
  claim spares_other_piles(result, old @ledger, @ledger)
  claim @disk.journal.took_in(old @disk.journal, entries)
  claim if entries is [entry] and (old @disk.journal).awaits(entry) { @has(entry) }

  accepted = @disk.journal.accept_all(entries)
  replay = catch_up(edit @ledger, @disk.journal, accepted)
  if is_snapshot_due(@disk.snapshot.size(), @ledger.size()) {
    @disk.snapshot = @ledger
    @disk.snapshot_counts = @disk.journal.counts()
  }

  replay
}

// Brings a ledger up to date with the journal, given the entries that it has yet to take in.
fn catch_up(edit ledger: Ledger, journal: Journal, news: [Entry]) -> Replay? {
  proved require every entry in news { journal.has(entry) }
  proved require every record in ledger.history.records {
    journal.reading(record.stamp.ticket())?.stamp == record.stamp
  }

  proved require every record: Record {
    if journal.reads(record) {
      ledger.history.records.has(record) or mentions(news, record.stamp.ticket())
    }
  }

  claim every record: Record { ledger.history.records.has(record) == journal.reads(record) }
  claim reports_changes(result?.revisions else [], old ledger.history, ledger.history)
  claim spares_other_piles(result, old ledger, ledger)

  ledger.merge(journal.readings(news))
}

// A snapshot copies the whole ledger, so waiting until that has grown by a quarter keeps the cost
// of all the snapshots in proportion to the number of records.
fn is_snapshot_due(saved: Size, known: Size) -> Bool { known - saved >= max(saved / 4, 4) }
