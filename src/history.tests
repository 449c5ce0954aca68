import ./helpers { load, ship, transfer }
import ./ledger { Ledger }

test "piles are restored alike wherever the last checkpoint is" {
  // If no checkpoint is saved when it's due, the history makes one of its own.
  (interval, saves, checkpoint_after) =
    each((3, false, 0), (2, false, 2), (1, false, 3), (3, true, 3), (1, true, 4), (4, true, 4))
  var history = History(interval), yard = Yard()
  for record in [
    load(1, 0, 1000, 200),
    transfer(2, 0, 1, 500),
    load(3, 1, 500, 200),
    ship(4, 1, 100),
  ] {
    cargo = yard.cargo(record.movement)
    yard.apply(record.movement, cargo)
    history.push(record, cargo)
    if saves and history.is_checkpoint_due() { history.save_checkpoint(Frozen.of(yard)) }
  }

  expect history.since_checkpoint().size == 4 - checkpoint_after
  expect history.restore_pile(0) == Ore { rock: 500, phosphate: 100 }
  expect history.restore_pile(1) == Ore { rock: 900, phosphate: 270 }
  expect history.restore_yard(4) == yard
}

test "tickets that are keyed in newest first don't each get a checkpoint" {
  var ledger = Ledger(10)
  _ = ledger.merge(List.filled_by(9, at => load(at, 0, 100, 30)))
  for at in reverse 9..200 { _ = ledger.merge([load(at, 0, 100, 30)]) }
  expect ledger.history.checkpoints.size <= 20
}
