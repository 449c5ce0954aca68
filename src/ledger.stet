// One node's figures for every pile and movement, worked out from the records that it has.
import ./history { History, Interval }
import ./ore { Ore }
import ./records { Pile, Record, is_in_order, is_merged }
import ./replay { Replay, late_among, reports_changes }
import ./yard { Yard }

pub type Ledger { pub readonly history: History, pub readonly yard: Yard }
  // Every pile holds what it does after a full replay.
  claim @yard.is_after(@history.records)

pub fn Ledger.new(interval: Interval) -> Ledger {
  Ledger { history: History(interval), yard: Yard() }
}

pub fn Ledger.size(self) -> Size { @history.records.size }

// Whether no two of these records are different readings of one ticket.
pub spec fn are_consistent(records: [Record]) -> Bool {
  every one in records {
    every other in records { one.stamp != other.stamp or one == other }
  }
}

// Takes in records, in any order. One with the stamp of a known record replaces it, and repeats are
// passed over. Returns what had to be replayed, or none if all that's new comes after what's known.
pub fn Ledger.merge(edit self, take arrivals: List<Record>) -> Replay? {
  // No record is lost, or changed unless an arrival replaces it. A history has none twice.
  claim if are_consistent(old arrivals) {
    is_merged(@history.records, old @history.records, old arrivals)
  }

  // Every figure that changes is reported, with what it was and what it is now.
  claim reports_changes(result?.revisions else [], old @history, @history)

  // A pile is only rewound if a late record reaches it, directly or through a changed cargo. A
  // record that reads as it did isn't late.
  claim if result is some(done) {
    known = old @history.records
    done.rewound_only_for(late_among(old arrivals, known), known)
  }

  in_order = @news_in(arrivals)
  late_count = in_order.partition_point(record => @is_late(record))
  var outcome: Replay? = none
  if late_count > 0 {
    outcome = replay.insert_late(edit @history, edit @yard, in_order[..late_count])
  }

  for at in late_count..in_order.size {
    invariant is_merged(@history.records, old @history.records, in_order[..at])
    invariant at == in_order.size or @history.precedes(in_order[at])

    @append(in_order[at])
  }

  outcome
}

// Returns the arrivals that the ledger doesn't have as they read, in order and once for each
// ticket.
fn Ledger.news_in(self, take arrivals: List<Record>) -> List<Record> {
  claim is_in_order(result)
  claim every record in result {
    (old arrivals).has(record) and not @history.records.has(record)
  }

  claim if are_consistent(old arrivals) {
    every record in old arrivals { result.has(record) or @history.records.has(record) }
  }

  arrivals.retain(record => not @is_late(record) or @history.cargo_of(record) is none)
  arrivals.sort_by(record => record.stamp)
  arrivals.dedup_by(record => record.stamp)
  arrivals
}

fn Ledger.is_late(self, record: Record) -> Bool {
  @history.records.last() is some(newest) and record.stamp <= newest.stamp
}

// Adds a record that comes after all of the others, which needs no replay.
fn Ledger.append(edit self, record: Record) {
  proved require @history.precedes(record)
  claim @history.records == old @history.records + [record]
  claim (old @history.cargoes).is_prefix_of(@history.cargoes)

  cargo = @yard.cargo(record.movement)
  @yard.apply(record.movement, cargo)
  @history.push(record, cargo)
  if @history.is_checkpoint_due() { @history.save_checkpoint(Frozen.of(@yard)) }
}

// Two ledgers that have the same records show the same figures, however the records arrived and
// wherever the checkpoints fell.
pub proof fn same_records_give_same_figures(a: Ledger, b: Ledger) {
  require every record: Record {
    a.history.records.has(record) == b.history.records.has(record)
  }

  claim a.history.records == b.history.records
  claim a.history.cargoes == b.history.cargoes
  claim every pile: Pile { a.yard.contents(pile) == b.yard.contents(pile) }

  same_members_sorted(a.history.records, b.history.records, (one, other) => one.stamp < other.stamp)
}
