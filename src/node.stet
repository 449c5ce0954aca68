// The rules that each station's node follows. A node sends each of its weighings and amendments to
// every peer once, and makes up for whatever is lost by asking its peers, in turn, for the entries
// that it lacks.
import ./entries {
  Amendment, Change, Entry, Rank, amendment_series, is_assay, mentions, ticket_series,
}
import ./history { Interval }
import ./journal { Counts, Journal, covers, resumes_from }
import ./ledger { Ledger }
import ./ore { Kilograms, Ore }
import ./records { Movement, Pile, Record, Stamp, Station, TicketName, Time, without_phosphate }
import ./replay { Replay, reports_changes }

pub type Body =
  | request(Counts)  // The sender has this many entries from each series, and wants the rest.
  | entries(List<Entry>)

// A restart sends all of its paper to every peer at once, so messages that say the same thing share
// one body.
pub data Message { from: Station, to: Station, body: Frozen<Body> }

// What a node sends in response to an event, and what it had to replay.
pub data Reaction { messages: List<Message> = [], replay: Replay? = none }

// All that survives a crash. An entry is in the journal before the node uses it or sends it on.
pub type Disk {
  station: Station,
  journal: Journal,
  snapshot: Ledger,         // A recent copy of the ledger, with its checkpoints.
  snapshot_counts: Counts,  // What the journal held when that was saved.
}
  claim @journal.has_reached(@snapshot_counts)
  claim @journal.agrees_up_to(@snapshot_counts, @snapshot.history.records)

pub type Node { disk: Disk, pub readonly ledger: Ledger, polls: Size = 0 }
  // The ledger has each of the journal's tickets as it now reads, and no others, even after a
  // crash.
  claim every record: Record {
    @ledger.history.records.has(record) == @disk.journal.reads(record)
  }
  // It stays the same station, with the same peers.
  claim every method {
    @disk.station == old @disk.station
      and @disk.journal.station_count() == (old @disk.journal).station_count()
  }
  // A node never forgets a weighing or an amendment.
  claim every method {
    every entry: Entry {
      @disk.journal.has(entry) or not (old @disk.journal).has(entry)
    }
  }

pub spec fn Node.has(self, entry: Entry) -> Bool { @disk.journal.has(entry) }

// Whether this entry is new since `earlier`, and nothing else is.
spec fn Node.gained_only(self, earlier: Node, added: Entry) -> Bool {
  not earlier.has(added)
    and every entry: Entry { @has(entry) == (earlier.has(entry) or entry == added) }
}

// Whether there's a message with this entry for every other station.
spec fn Node.tells_every_peer(self, messages: [Message], entry: Entry) -> Bool {
  every peer in 0..@disk.journal.station_count() {
    peer == @disk.station
      or messages.any(sent => sent.to == peer and sent.body.value == :entries([entry]))
  }
}

// Whether the reaction has a revision for each figure that changed, and for no other.
pub spec fn Reaction.reports(self, before: Node, after: Node) -> Bool {
  reports_changes(@replay?.revisions else [], before.ledger.history, after.ledger.history)
}

// Whether the reaction left alone every pile that no change reached.
spec fn Reaction.spares_other_piles(self, before: Node, after: Node) -> Bool {
  if @replay is some(done) {
    done.rewound_only_changes(before.ledger.history, after.ledger.history)
  } else {
    true
  }
}

// Whether each message is from this node, and holds only entries that it has.
spec fn Node.vouches_for(self, messages: [Message]) -> Bool {
  every message in messages {
    message.from == @disk.station
      and if message.body is :entries(sent) {
        every entry in sent { @has(entry) }
      }
  }
}

// Whether `entries` has just this node's entries beyond these counts, with no gaps.
spec fn Node.has_beyond(self, counts: [Size], entries: [Entry]) -> Bool {
  resumes_from(entries, counts) and every entry: Entry {
    entries.count_of(entry) == if @has(entry) and not covers(counts, entry) { 1 } else { 0 }
  }
}

// Where a restarted node found its records, and what it replayed to put them together.
pub data Recovery { from_snapshot: Size, from_journal: Size, replay: Replay? }

pub fn Recovery.replayed(self) -> Int { @from_journal + (@replay?.replayed else 0) }

pub fn Node.new(station: Station, station_count: Size, interval: Interval) -> Node {
  claim result.disk.station == station and result.disk.journal.station_count() == station_count
  claim every entry: Entry { not result.has(entry) }

  journal = Journal(station_count)
  disk = Disk { station, journal, snapshot: Ledger(interval), snapshot_counts: journal.counts() }
  Node { disk, ledger: Ledger(interval) }
}

pub fn Node.crash(take self) -> Disk {
  claim result.station == old @disk.station and result.journal == old @disk.journal

  @disk
}

pub fn Disk.restart(take self) -> (Node, Recovery) {
  claim result.0.disk.station == old @station and result.0.disk.journal == old @journal

  var ledger = @snapshot
  unsaved = @journal.beyond(@snapshot_counts)
  replay = catch_up(edit ledger, @journal, unsaved)
  from_journal = unsaved.count(entry => entry is :weighing(_))
  recovery = Recovery { from_snapshot: @snapshot.size(), from_journal, replay }
  (Node { disk: self, ledger }, recovery)
}

pub fn Node.counts(self) -> Counts { @disk.journal.counts() }

pub fn Node.standing_assay(self, ticket: TicketName) -> Kilograms? {
  @disk.journal.standing_assay(ticket)
}

// Returns every weighing and amendment that the node has, one series after another.
pub fn Node.entries(self) -> List<Entry> {
  claim every entry: Entry {
    result.count_of(entry) == if @has(entry) { 1 } else { 0 }
  }

  @disk.journal.beyond(List.filled(@counts().size, Size(0)))
}

// Gives a weighing the station's next ticket number.
pub fn Node.weigh(edit self, time: Time, movement: Movement) -> (Record, Reaction) {
  claim result.1.reports(old self, self)
  claim result.1.spares_other_piles(old self, self)
  claim @vouches_for(result.1.messages)
  claim result.0.movement == movement
  claim result.0.stamp.time == time and result.0.stamp.station == @disk.station

  // The weighing is always accepted, as a new record, and nothing else is added.
  claim @gained_only(old self, :weighing(result.0))
  claim @tells_every_peer(result.1.messages, :weighing(result.0))

  ticket = @disk.journal.next_number(ticket_series(@disk.station))
  record = Record { stamp: Stamp { time, station: @disk.station, ticket }, movement }
  (record, @key_in(:weighing(record)))
}

// Corrects, voids or assays any station's ticket. If that hasn't arrived, the amendment waits.
pub fn Node.amend(
  edit self,
  time: Time,
  ticket: TicketName,
  change: Change,
) -> (Amendment, Reaction) {
  claim result.1.reports(old self, self)
  claim result.1.spares_other_piles(old self, self)
  claim @vouches_for(result.1.messages)
  claim result.0.ticket == ticket and result.0.change == change
  claim result.0.rank.time == time and result.0.rank.station == @disk.station

  // The amendment is always accepted, as a new one, and nothing else is added.
  claim @gained_only(old self, :amendment(result.0))
  claim @tells_every_peer(result.1.messages, :amendment(result.0))

  // It's numbered after the station's earlier ones, so it outranks those of the same second.
  claim every earlier: Amendment {
    if (old self).has(:amendment(earlier)) and earlier.rank.station == @disk.station {
      earlier.rank.number < result.0.rank.number
    }
  }

  number = @disk.journal.next_number(amendment_series(@disk.station))
  amendment = Amendment { rank: Rank { time, station: @disk.station, number }, ticket, change }
  (amendment, @key_in(:amendment(amendment)))
}

fn Node.key_in(edit self, entry: Entry) -> Reaction {
  body = Frozen.of(Body.entries([entry]))
  messages = @peers().map(peer => @message(peer, body))
  Reaction { messages, replay: @learn([entry]) }
}

pub fn Node.receive(edit self, message: Message) -> Reaction {
  claim result.reports(old self, self)
  claim result.spares_other_piles(old self, self)
  claim @vouches_for(result.messages)

  // A node learns only what it's sent.
  claim every entry: Entry {
    not @has(entry) or (old self).has(entry) or (message.body is :entries(sent) and sent.has(entry))
  }

  // It accepts the next ticket or amendment from any station, and any run of them that leaves no
  // gap.
  claim if message.body is :entries([entry]) and (old @disk.journal).awaits(entry) { @has(entry) }

  claim if message.body is :entries(sent) { @disk.journal.took_in(old @disk.journal, sent) }

  // A request is answered with just the entries that its sender lacks, in an order that it accepts.
  claim if message.body is :request(counts) {
    match result.messages {
      [] => every entry: Entry { not @has(entry) or covers(counts, entry) }
      [answer] =>
        answer.to == message.from and answer.body is :entries(sent) and @has_beyond(counts, sent)
      else => false
    }
  }

  match message.body {
    :entries(entries) => Reaction { replay: @learn(entries) }
    :request(counts) => {
      lacking = @disk.journal.beyond(counts)
      if lacking.is_empty() { return Reaction {} }
      Reaction { messages: [@message(message.from, Frozen.of(:entries(lacking)))] }
    }
  }
}

// Asks the next peer for what this node lacks. Returns none if it has no peers.
pub fn Node.poll(edit self) -> Message? {
  claim identical(@ledger, old @ledger)

  peers = @peers()
  if peers.is_empty() { return none }
  peer = peers[(@disk.station + @polls) % peers.size]
  @polls += 1
  @message(peer, Frozen.of(:request(@counts())))
}

fn Node.message(self, to: Station, take body: Frozen<Body>) -> Message {
  Message { from: @disk.station, to, body }
}

fn Node.peers(self) -> List<Station> {
  var peers = List.filled_by(@disk.journal.station_count(), station => Station(station))
  peers.retain(station => station != @disk.station)
  peers
}

fn Node.learn(edit self, entries: [Entry]) -> Replay? {
  claim reports_changes(result?.revisions else [], old @ledger.history, @ledger.history)
  claim if result is some(done) {
    done.rewound_only_changes(old @ledger.history, @ledger.history)
  }

  claim @disk.journal.took_in(old @disk.journal, entries)
  claim if entries is [entry] and (old @disk.journal).awaits(entry) { @has(entry) }

  accepted = @disk.journal.accept_all(entries)
  replay = catch_up(edit @ledger, @disk.journal, accepted)
  if is_snapshot_due(@disk.snapshot.size(), @ledger.size()) {
    @disk.snapshot = @ledger
    @disk.snapshot_counts = @disk.journal.counts()
  }

  replay
}

// Brings a ledger up to date with the journal, given the entries that it has yet to take in.
fn catch_up(edit ledger: Ledger, journal: Journal, news: [Entry]) -> Replay? {
  proved require every entry in news { journal.has(entry) }
  proved require every record in ledger.history.records {
    journal.reading(record.stamp.name())?.stamp == record.stamp
  }

  proved require every record: Record {
    if journal.reads(record) {
      ledger.history.records.has(record) or mentions(news, record.stamp.name())
    }
  }

  claim every record: Record { ledger.history.records.has(record) == journal.reads(record) }
  claim reports_changes(result?.revisions else [], old ledger.history, ledger.history)
  claim if result is some(done) {
    done.rewound_only_changes(old ledger.history, ledger.history)
  }

  ledger.merge(journal.readings(news))
}

// A snapshot copies the whole ledger, so waiting until that has grown by a quarter keeps the cost
// of all the snapshots in proportion to the number of records.
fn is_snapshot_due(saved: Size, known: Size) -> Bool { known - saved >= max(saved / 4, 4) }

// If a poll and its answer both get through, the node has caught up with that peer. It has each of
// the peer's entries, unless it had that number already.
pub fn one_answer_is_enough(take node: Node, take peer: Node) -> ProofOnly<Bool> {
  claim result

  spec before = node
  request = node.poll() else return proof_only(node.disk.journal.station_count() <= 1)
  if peer.receive(request).messages is [answer] { _ = node.receive(answer) }
  proof_only(
    every entry: Entry {
      not peer.has(entry) or node.has(entry) or before.disk.journal.has_number(entry)
    }
  )
}

spec fn Node.has_for(self, stamp: Stamp, amendment: Amendment) -> Bool {
  @has(:amendment(amendment))
    and amendment.ticket.station == stamp.station
    and amendment.ticket.number == stamp.ticket
}

// Whether the node has this amendment to this ticket, and no later one of its kind. They go by
// time, then by station, and then in the order that their station keyed them in.
spec fn Node.upholds(self, stamp: Stamp, amendment: Amendment) -> Bool {
  @has_for(stamp, amendment) and every other: Amendment {
    (a, b) = (other.rank, amendment.rank)
    if @has_for(stamp, other) and (other.change is :assay(_)) == (amendment.change is :assay(_)) {
      (a.time, a.station, a.number) <= (b.time, b.station, b.number)
    }
  }
}

// Whether the ticket's standing correction or void says this, or it has none and was keyed so.
spec fn Node.has_as_written(self, first_keyed: Record, written: Movement) -> Bool {
  (any amendment: Amendment {
    @upholds(first_keyed.stamp, amendment) and amendment.change == :rewrite(written)
  })
    or (written == first_keyed.movement and every amendment: Amendment {
      not @has_for(first_keyed.stamp, amendment) or amendment.change is :assay(_)
    })
}

// Each ticket that a node has is in its figures, in its first place in history. It reads as its
// standing correction or void says, or as first keyed if it has none. A load then takes the
// phosphate of its standing assay, earlier or later, if it has that much rock.
pub proof fn tickets_read_as_amended(node: Node, first_keyed: Record, written: Movement) {
  require node.has(:weighing(first_keyed))
  require node.has_as_written(first_keyed, written)

  spec records = node.ledger.history.records
  spec stamp = first_keyed.stamp

  claim records.has(Record { stamp, movement: written }) or any amendment: Amendment {
    node.has_for(stamp, amendment) and amendment.change is :assay(_)
  }

  claim every amendment: Amendment {
    if node.upholds(stamp, amendment) and amendment.change is :assay(phosphate) {
      if written is :load(to, ore) and phosphate <= ore.rock {
        records.has(Record { stamp, movement: :load(to, Ore { rock: ore.rock, phosphate }) })
      } else {
        records.has(Record { stamp, movement: written })
      }
    }
  }
}

// An amendment can't put ore in the figures unless its ticket has arrived.
pub proof fn every_record_was_weighed(node: Node, record: Record) {
  require node.ledger.history.records.has(record)
  claim any first_keyed: Record {
    node.has(:weighing(first_keyed)) and first_keyed.stamp == record.stamp
  }
}

// Two nodes that have the same entries show the same figures, whatever order those arrived in, and
// whatever crashes there were.
pub proof fn same_records_give_same_figures(a: Node, b: Node) {
  require every entry: Entry { a.has(entry) == b.has(entry) }

  claim a.ledger.history.records == b.ledger.history.records
  claim a.ledger.history.cargoes == b.ledger.history.cargoes
  claim every pile: Pile { a.ledger.yard.contents(pile) == b.ledger.yard.contents(pile) }

  prove every ticket: TicketName {
    a.disk.journal.reading(ticket) == b.disk.journal.reading(ticket)
  } by {
    journal.same_entries_read_alike(a.disk.journal, b.disk.journal, ticket)
  }

  ledger.same_records_give_same_figures(a.ledger, b.ledger)
}

// If one node has a record, another that differs only in its assays has it too, phosphate aside.
pub proof fn assays_change_only_phosphate(a: Node, b: Node, record: Record) {
  require every entry: Entry { is_assay(entry) or a.has(entry) == b.has(entry) }
  require a.ledger.history.records.has(record)
  claim any other in b.ledger.history.records {
    without_phosphate(other) == without_phosphate(record)
  }

  journal.assays_change_only_phosphate(a.disk.journal, b.disk.journal, record)
}

// A stamp names one place in the journal, so a node never has two records with the same stamp.
pub proof fn stamps_are_unique(node: Node) {
  claim every one in node.ledger.history.records {
    every other in node.ledger.history.records { one.stamp != other.stamp or one == other }
  }
}

// A node comes back from a crash with the figures that it had, so it has no revision to report.
pub fn a_crash_changes_no_figure(node: Node) -> ProofOnly<Bool> {
  claim result

  (restarted, _) = (copy node).crash().restart()
  proof same_records_give_same_figures(node, restarted)
  proof_only(
    restarted.ledger.history.records == node.ledger.history.records
      and restarted.ledger.history.cargoes == node.ledger.history.cargoes
      and every pile: Pile {
        restarted.ledger.yard.contents(pile) == node.ledger.yard.contents(pile)
      }
  )
}

// No figure changes in silence. Wherever a ticket has moved to in the history, and however it now
// reads, if its figures differ, the reaction has a revision from the old ones to the new ones.
pub proof fn no_change_is_silent(
  before: Node,
  reaction: Reaction,
  after: Node,
  from: Size,
  to: Size,
) {
  spec was = before.ledger.history
  spec now = after.ledger.history

  require reaction.reports(before, after)
  require from < was.records.size, to < now.records.size
  require was.records[from].stamp == now.records[to].stamp

  spec old_figures = was.records[from].movement.figures(was.cargoes[from])
  spec new_figures = now.records[to].movement.figures(now.cargoes[to])

  claim old_figures == new_figures
    or (reaction.replay is some(replay) and any revision in replay.revisions {
      revision.record.stamp == now.records[to].stamp
        and revision.was == old_figures
        and revision.now == new_figures
    })
}
