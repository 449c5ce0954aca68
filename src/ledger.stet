// One node's figures for every pile and movement, worked out from the records that it has.
import ./history { History, Interval }
import ./ore { Ore }
import ./records { Record }
import ./yard { Yard }

pub type Ledger { pub readonly history: History, pub readonly yard: Yard, interval: Interval }
  // Every pile holds what it does after a full replay.
  claim @yard.is_after(@history.records)

pub fn Ledger.new(interval: Interval) -> Ledger {
  Ledger { history: History(), yard: Yard(), interval }
}

// Adds a record that comes after all of the others, which needs no replay.
fn Ledger.append(edit self, record: Record) {
  claim @history.records == old @history.records + [record]

  cargo = @yard.cargo(record.movement)
  @yard.apply(record.movement, cargo)
  @history.push(record, cargo)
  if @history.is_checkpoint_due(@interval) { @history.save_checkpoint(@yard) }
}
