// Proves that an assay changes no weight of rock and no flag.
import ./entries { Entry }
import ./full_replay { carried, contents }
import ./journal { Journal }
import ./node { Node }
import ./ore { Ore }
import ./records { Pile, Record }

// Two nodes that differ only in their assays have the same rock in every pile, and the same rock
// and flag on every ticket. That covers one node before and after an assay, and at any time later.
pub proof fn assays_change_no_rock_and_no_flag(a: Node, b: Node) {
  require every entry: Entry { is_assay(entry) or a.has(entry) == b.has(entry) }

  spec one = a.ledger.history
  spec other = b.ledger.history

  claim every pile: Pile {
    a.ledger.yard.contents(pile).rock == b.ledger.yard.contents(pile).rock
  }

  claim differ_only_in_phosphate(one.records, other.records)
  claim every at in 0..one.records.size {
    one.cargoes[at].rock == other.cargoes[at].rock
      and one.records[at].movement.shortfall(one.cargoes[at])
        == other.records[at].movement.shortfall(other.cargoes[at])
  }

  records_line_up(a, b)
  same_rock_in_piles(one.records, other.records, one.records.size)
  prove every at in 0..one.records.size { one.cargoes[at].rock == other.cargoes[at].rock } by {
    same_rock_in_piles(one.records, other.records, at)
  }
}

spec fn is_assay(entry: Entry) -> Bool {
  entry is :amendment(amendment) and amendment.change is :assay(_)
}

// All of a record that an assay has to leave alone.
spec fn without_phosphate(record: Record) -> Record {
  :load(to, ore) = record.movement else return record
  Record { stamp: record.stamp, movement: :load(to, Ore { rock: ore.rock, phosphate: 0 }) }
}

spec fn differ_only_in_phosphate(a: [Record], b: [Record]) -> Bool {
  a.size == b.size
    and every at in 0..a.size { without_phosphate(a[at]) == without_phosphate(b[at]) }
}

proof fn records_line_up(a: Node, b: Node) {
  require every entry: Entry { is_assay(entry) or a.has(entry) == b.has(entry) }
  claim differ_only_in_phosphate(a.ledger.history.records, b.ledger.history.records)

  spec ours = a.ledger.history.records.map(record => without_phosphate(record))
  spec theirs = b.ledger.history.records.map(record => without_phosphate(record))
  prove every record in a.ledger.history.records { theirs.has(without_phosphate(record)) } by {
    assays_change_only_phosphate(a.journal(), b.journal(), record)
  }

  prove every record in b.ledger.history.records { ours.has(without_phosphate(record)) } by {
    assays_change_only_phosphate(b.journal(), a.journal(), record)
  }

  same_members_sorted(ours, theirs, (one, other) => one.stamp < other.stamp)
}

// Whatever assays two journals have, a ticket reads the same in both, apart from its phosphate.
proof fn assays_change_only_phosphate(a: Journal, b: Journal, record: Record) {
  require every entry: Entry { is_assay(entry) or a.has(entry) == b.has(entry) }
  require a.reads(record)

  spec ticket = record.stamp.ticket()

  claim b.reading(ticket) is some(other) and without_phosphate(other) == without_phosphate(record)

  if a.standing_rewrite(ticket) is some(standing) { prove b.has(:amendment(standing)) }
  if b.standing_rewrite(ticket) is some(standing) { prove a.has(:amendment(standing)) }
}

// How much rock a movement carries never depends on phosphate.
proof fn same_rock_in_piles(a: [Record], b: [Record], count: Int) {
  require differ_only_in_phosphate(a, b), 0 <= count <= a.size
  claim every pile: Int {
    contents(a[..count], pile).rock == contents(b[..count], pile).rock
  }

  claim if count < a.size {
    carried(a[..count], a[count].movement).rock == carried(b[..count], b[count].movement).rock
  }

  if count > 0 { same_rock_in_piles(a, b, count - 1) }
}
