// Records in order, with the ore that each one carried and checkpoints of the yard along the way.
import ./full_replay { carried, contents, exact }
import ./ore { Ore, no_ore }
import ./records { Figures, Pile, Record, Stamp, is_in_order }
import ./yard { Yard }

// The fewest records from one checkpoint to the next.
pub type Interval = Int where it >= 1

// The yard as it stood after the first `position` records. A snapshot shares it with its ledger.
pub data Checkpoint { position: Size, yard: Frozen<Yard> }

pub type History {
  pub readonly records: List<Record> = [],
  pub readonly cargoes: List<Ore> = [],
  checkpoints: List<Checkpoint> = [],
  interval: Interval,
}
  claim is_in_order(@records)
  // Each record carried what it does in a full replay.
  claim @cargoes.size == @records.size
  claim every i in 0..@records.size {
    exact(@cargoes[i]) == carried(@records[..i], @records[i].movement)
  }
  // No checkpoint is stale.
  claim every checkpoint in @checkpoints { checkpoint.is_true_of(@records) }
  claim every j in 0..@checkpoints.size {
    every i in 0..j { @checkpoints[i].position <= @checkpoints[j].position }
  }
  // Checkpoints are at least one interval apart, and no record is two intervals past the last one.
  claim every i, checkpoint in @checkpoints {
    @interval <= checkpoint.position - position_before(@checkpoints, i) < 2 * @interval
  }
  claim @records.size - position_before(@checkpoints, @checkpoints.size) < 2 * @interval

// The part of a history that was rewound. Its earliest checkpoint is last, ready to be popped.
pub data Tail { records: List<Record>, cargoes: List<Ore>, checkpoints: List<Checkpoint> }

pub spec fn Checkpoint.is_true_of(self, records: [Record]) -> Bool {
  @position <= records.size and @yard.is_after(records[..@position])
}

// The position of the checkpoint before this one, or else the start of history.
spec fn position_before(checkpoints: [Checkpoint], index: Int) -> Int {
  checkpoints.get(index - 1)?.position else 0
}

pub spec fn History.precedes(self, next: Record) -> Bool {
  every record in @records { record.stamp < next.stamp }
}

// Whether the history has this ticket, with these figures.
pub spec fn History.shows(self, stamp: Stamp, figures: Figures) -> Bool {
  any at in 0..@records.size {
    @records[at].stamp == stamp and @records[at].movement.figures(@cargoes[at]) == figures
  }
}

pub fn History.new(interval: Interval) -> History { History { interval } }

pub fn History.push(edit self, record: Record, cargo: Ore) {
  proved require @precedes(record)
  proved require exact(cargo) == carried(@records, record.movement)
  claim @records == old @records + [record]
  claim @cargoes == old @cargoes + [cargo]

  if @since_checkpoint().size + 1 - @interval == @interval { @halve_last_gap() }
  @records.push(record)
  @cargoes.push(cargo)
}

// Late records can stretch the gap after a checkpoint. This keeps it from reaching two intervals.
fn History.halve_last_gap(edit self) {
  require @is_checkpoint_due()

  position = @last_checkpoint_position() + @interval
  @checkpoints.push(Checkpoint { position, yard: Frozen.of(@restore_yard(position)) })
}

pub fn History.save_checkpoint(edit self, take yard: Frozen<Yard>) {
  require @is_checkpoint_due()
  proved require yard.is_after(@records)
  claim @records == old @records and @cargoes == old @cargoes

  @checkpoints.push(Checkpoint { position: @records.size, yard })
}

pub fn History.cargo_of(self, record: Record) -> Ore? {
  claim (result is none) == not @records.has(record)

  if @records.last() == record { return @cargoes.last() }
  at = @records.partition_point(other => other.stamp < record.stamp)
  if @records.get(at) == record { @cargoes[at] } else { none }
}

// Keeps the first `position` records, and returns the rest.
pub fn History.rewind(edit self, position: Size) -> Tail {
  require position <= @records.size
  claim @records == (old @records)[..position] and @cargoes == (old @cargoes)[..position]
  claim result.records == (old @records)[position..]
  claim result.cargoes == (old @cargoes)[position..]
  claim every checkpoint in result.checkpoints { checkpoint.is_true_of(old @records) }

  var checkpoints = List<Checkpoint>()
  while @checkpoints.last() is some(last) and last.position > position {
    checkpoints.push(@checkpoints.pop() else never)
  }

  Tail { records: @records.split_off(position), cargoes: @cargoes.split_off(position), checkpoints }
}

// The start of history, where every pile is empty, counts as a checkpoint.
fn History.last_checkpoint_position(self) -> Size { @checkpoints.last()?.position else 0 }

pub fn History.since_checkpoint(self) -> [Record] { @records[@last_checkpoint_position()..] }

pub fn History.is_checkpoint_due(self) -> Bool { @since_checkpoint().size >= @interval }

// Works out what one pile holds at the end, starting from the last checkpoint. It needs no other
// pile, since what each transfer carried is on record.
pub fn History.restore_pile(self, pile: Pile) -> Ore {
  claim exact(result) == contents(@records, pile)

  var held = @checkpoints.last()?.yard.contents(pile) else no_ore
  for at in @last_checkpoint_position()..@records.size {
    invariant exact(held) == contents(@records[..at], pile)

    // The result doesn't need this. It stops an edit from replaying the pile from further back.
    invariant @records.size - at < 2 * @interval

    held = @records[at].movement.applied_to(pile, held, @cargoes[at])
  }

  held
}

// Works out what every pile held after the first `position` records, from the last checkpoint.
fn History.restore_yard(self, position: Size) -> Yard {
  require @last_checkpoint_position() <= position <= @records.size
  claim result.is_after(@records[..position])

  var yard = @checkpoints.last()?.yard.value else Yard()
  for at in @last_checkpoint_position()..position {
    yard.apply(@records[at].movement, @cargoes[at])
  }

  yard
}

// A record comes after those that were weighed before it. Ties go by station, and then by number.
pub proof fn records_go_by_time(history: History, earlier: Size, later: Size) {
  require earlier < later < history.records.size

  spec a = history.records[earlier].stamp
  spec b = history.records[later].stamp

  claim (a.time, a.station, a.number) <= (b.time, b.station, b.number)
}

// A removal is flagged just when it's larger than what the records before it left in its pile, and
// is short by the difference. A load or a void ticket is never flagged.
pub proof fn flags_are_up_to_date(history: History, at: Size) {
  require at < history.records.size

  spec movement = history.records[at].movement
  spec lacking = match movement {
    :load(_, _) | :void => 0
    :transfer(from, _, wanted) | :ship(from, wanted) =>
      wanted - contents(history.records[..at], from).rock
  }

  claim if movement.shortfall(history.cargoes[at]) is some(short) {
    short == lacking > 0
  } else {
    lacking <= 0
  }
}
