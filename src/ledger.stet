// One node's figures for every pile and movement, worked out from the records that it has.
import ./history { History, Interval }
import ./ore { Ore }
import ./records { Record }
import ./replay { Replay }
import ./yard { Yard }

pub type Ledger { pub readonly history: History, pub readonly yard: Yard, interval: Interval }
  // Every pile holds what it does after a full replay.
  claim @yard.is_after(@history.records)

pub fn Ledger.new(interval: Interval) -> Ledger {
  Ledger { history: History(), yard: Yard(), interval }
}

pub fn Ledger.size(self) -> Size { @history.records.size }

// Adds records that the ledger doesn't have yet, in any order. Returns what had to be replayed, or
// none if they all come after the records that it had.
pub fn Ledger.merge(edit self, arrivals: [Record]) -> Replay? {
  in_order = arrivals.sorted_by(record => record.stamp)
  late_count = in_order.partition_point(record => @is_late(record))
  var outcome: Replay? = none
  if late_count > 0 {
    outcome = replay.insert_late(edit @history, edit @yard, in_order[..late_count], @interval)
  }

  for record in in_order[late_count..] { @append(record) }
  outcome
}

fn Ledger.is_late(self, record: Record) -> Bool {
  @history.records.last() is some(newest) and record.stamp < newest.stamp
}

// Adds a record that comes after all of the others, which needs no replay.
fn Ledger.append(edit self, record: Record) {
  claim @history.records == old @history.records + [record]

  cargo = @yard.cargo(record.movement)
  @yard.apply(record.movement, cargo)
  @history.push(record, cargo)
  if @history.is_checkpoint_due(@interval) { @history.save_checkpoint(@yard) }
}
