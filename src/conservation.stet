// Proves that the mine as a whole neither makes nor loses ore.
import ./full_replay { Amount, carried, changed, contents, direction, exact }
import ./ledger { Ledger }
import ./records { Movement, Record }

pub type Substance = rock | phosphate

pub spec fn kilograms(amount: Amount, substance: Substance) -> Int {
  match substance {
    :rock => amount.rock
    :phosphate => amount.phosphate
  }
}

// What a movement that carries this much adds to the mine. For a transfer, that's nothing.
pub spec fn gain(movement: Movement, cargo: Int) -> Int {
  match movement {
    :load(_, _) => cargo
    :transfer(_, _, _) | :void => 0
    :ship(_, _) => -cargo
  }
}

pub spec fn stays_within(movement: Movement, pile_count: Int) -> Bool {
  match movement {
    :load(pile, _) | :ship(pile, _) => pile < pile_count
    :transfer(from, to, _) => from < pile_count and to < pile_count
    :void => true
  }
}

// In any ledger, the piles hold all the rock and all the phosphate that was loaded and not shipped.
pub proof fn piles_hold_what_was_not_shipped(
  ledger: Ledger,
  pile_count: Size,
  substance: Substance,
) {
  require every record in ledger.history.records { stays_within(record.movement, pile_count) }
  claim range_list(0, pile_count)
      .sum(pile => kilograms(exact(ledger.yard.contents(pile)), substance))
    == range_list(0, ledger.history.records.size).sum(
      at => gain(
        ledger.history.records[at].movement,
        kilograms(exact(ledger.history.cargoes[at]), substance),
      )
    )

  full_replay_conserves(ledger.history.records, ledger.history.records.size, pile_count, substance)
}

spec fn in_piles(records: [Record], pile_count: Int, substance: Substance) -> Int {
  range_list(0, pile_count).sum(pile => kilograms(contents(records, pile), substance))
}

proof fn full_replay_conserves(
  records: [Record],
  count: Int,
  pile_count: Int,
  substance: Substance,
) {
  require 0 <= count <= records.size, pile_count >= 0
  require every record in records { stays_within(record.movement, pile_count) }
  claim in_piles(records[..count], pile_count, substance) == range_list(0, count).sum(
    at => gain(
      records[at].movement,
      kilograms(carried(records[..at], records[at].movement), substance),
    )
  )

  if count > 0 {
    full_replay_conserves(records, count - 1, pile_count, substance)
    one_more_record(records[..count - 1], records[count - 1], pile_count, substance)
  }
}

// What a movement adds to the piles that are numbered below `pile_count`.
spec fn gain_below(movement: Movement, cargo: Int, pile_count: Int) -> Int {
  added = if movement.target() is some(to) and to < pile_count { cargo } else { 0 }
  removed = if movement.source() is some(from) and from < pile_count { cargo } else { 0 }
  added - removed
}

proof fn one_more_record(earlier: [Record], record: Record, pile_count: Int, substance: Substance) {
  require pile_count >= 0
  claim in_piles(earlier + [record], pile_count, substance)
    == in_piles(earlier, pile_count, substance) + gain_below(
      record.movement,
      kilograms(carried(earlier, record.movement), substance),
      pile_count,
    )

  if pile_count > 0 { one_more_record(earlier, record, pile_count - 1, substance) }
}
