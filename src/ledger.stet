// One node's figures for every pile and movement, worked out from the records that it has.
import ./history { History, Interval }
import ./ore { Ore }
import ./records { Pile, Record }
import ./replay { Replay, reports_changes }
import ./yard { Yard }

pub type Ledger { pub readonly history: History, pub readonly yard: Yard }
  // Every pile holds what it does after a full replay.
  claim @yard.is_after(@history.records)

pub fn Ledger.new(interval: Interval) -> Ledger {
  Ledger { history: History(interval), yard: Yard() }
}

pub fn Ledger.size(self) -> Size { @history.records.size }

// Adds records that the ledger doesn't have yet, in any order. Returns what had to be replayed, or
// none if they all come after the records that it had.
pub fn Ledger.merge(edit self, arrivals: [Record]) -> Replay? {
  // No record is lost, changed or entered twice.
  claim is_permutation(@history.records, old @history.records + arrivals)

  // Every cargo that changes is reported, with what it was and what it is now.
  claim reports_changes(result?.revisions else [], old @history, @history)

  // A pile is only rewound if a late record reaches it, directly or through a changed cargo.
  claim if result is some(done) {
    done.rewound_only_for(
      arrivals.filter(arrival => (old @history.records).any(known => arrival.stamp < known.stamp))
    )
  }

  in_order = arrivals.sorted_by(record => record.stamp)
  late_count = in_order.partition_point(record => @is_late(record))
  var outcome: Replay? = none
  if late_count > 0 {
    outcome = replay.insert_late(edit @history, edit @yard, in_order[..late_count])
  }

  for at in late_count..in_order.size {
    invariant is_permutation(@history.records, old @history.records + in_order[..at])
    invariant at == in_order.size or @history.precedes(in_order[at])
    invariant reports_changes(outcome?.revisions else [], old @history, @history)

    @append(in_order[at])
  }

  outcome
}

fn Ledger.is_late(self, record: Record) -> Bool {
  @history.records.last() is some(newest) and record.stamp < newest.stamp
}

// Adds a record that comes after all of the others, which needs no replay.
fn Ledger.append(edit self, record: Record) {
  proved require @history.precedes(record)
  claim @history.records == old @history.records + [record]
  claim (old @history.cargoes).is_prefix_of(@history.cargoes)

  cargo = @yard.cargo(record.movement)
  @yard.apply(record.movement, cargo)
  @history.push(record, cargo)
  if @history.is_checkpoint_due() { @history.save_checkpoint(Frozen.of(@yard)) }
}

// Two ledgers that have the same records show the same figures, however the records arrived and
// wherever the checkpoints fell.
pub proof fn same_records_give_same_figures(a: Ledger, b: Ledger) {
  require is_permutation(a.history.records, b.history.records)
  require every one in b.history.records {
    every other in b.history.records { one.stamp != other.stamp or one == other }
  }

  claim a.history.records == b.history.records
  claim a.history.cargoes == b.history.cargoes
  claim every pile: Pile { a.yard.contents(pile) == b.yard.contents(pile) }

  permutation_sorted(a.history.records, b.history.records, (one, other) => one.stamp < other.stamp)
}
