// Partial replay. History is rewound to the first late record and then put back in order. Only the
// piles that a change has reached are recomputed, and every other record keeps the cargo it had.
// A ticket that has come to read differently is a late record too, and takes its old reading's
// place.
import ./full_replay { carried, changed, contents, exact }
import ./history { History }
import ./ore { Ore, no_ore }
import ./records { Figures, Movement, Pile, Record, has_stamp, is_in_order, is_merged }
import ./yard { Yard }

// A ticket whose figures were changed by a late record. `record` is how it reads now.
pub data Revision { record: Record, was: Figures, now: Figures }

// What it took to fit in some late records.
pub data Replay {
  late: Size,
  known: Size,                     // How many records there were already.
  replayed: Size = 0,              // How many of those were applied to a pile again.
  piles: Set<Pile> = Set(),        // The piles that were rewound.
  revisions: List<Revision> = [],  // These are in the order of their records.
}

// Whether each revision is a real change, and each record either keeps its figures or has one.
pub spec fn reports_changes(revisions: [Revision], before: History, after: History) -> Bool {
  reports_changes_up_to(before.records.size, revisions, before, after)
}

// The same, for just the first `count` records of `before`.
spec fn reports_changes_up_to(
  count: Int,
  revisions: [Revision],
  before: History,
  after: History,
) -> Bool {
  (every revision in revisions {
    revision.was != revision.now
      and before.shows(revision.record.stamp, revision.was)
      and after.shows(revision.record.stamp, revision.now)
  })
    and every at, record in before.records {
      was = record.movement.figures(before.cargoes[at])
      at >= count or after.shows(record.stamp, was) or any revision in revisions {
        revision.record.stamp == record.stamp and revision.was == was
      }
    }
}

pub spec fn involves(record: Record, pile: Pile) -> Bool {
  match record.movement {
    :load(only, _) | :ship(only, _) => only == pile
    :transfer(from, to, _) => from == pile or to == pile
    :void => false
  }
}

// Picks the late ones: those that aren't known as they read, and don't come after all that are.
pub spec fn late_among(records: [Record], known: [Record]) -> [Record] {
  records.filter(
    record => not known.has(record) and known.any(other => record.stamp <= other.stamp)
  )
}

// Whether each pile that was rewound is named by a late record, by a known one that it replaces,
// or by one whose figures changed.
pub spec fn Replay.rewound_only_for(self, late: [Record], known: [Record]) -> Bool {
  every pile in @piles {
    late.any(record => involves(record, pile))
      or known.any(record => has_stamp(late, record.stamp) and involves(record, pile))
      or @revisions.any(revision => involves(revision.record, pile))
  }
}

// `affected` has the new contents of each pile that may differ from what it held at this point in
// the old history. A pile joins it when a change reaches it, and leaves at a checkpoint that it
// matches.
type Replayer { affected: Map<Pile, Ore> = Map(), outcome: Replay }
  // No pile is recomputed without being listed as rewound.
  claim every pile, _ in @affected { @outcome.piles.has(pile) }

// Whether `affected` has the right contents after `records`, and every other pile holds just what
// it did after `before`, which is the same part of history without the late records.
spec fn Replayer.accounts_for(self, records: [Record], before: [Record]) -> Bool {
  every pile: Pile {
    contents(records, pile)
      == if @affected.get(pile) is some(held) { exact(held) } else { contents(before, pile) }
  }
}

// Fits `late`, which is in order, into the history, and brings `yard` up to date.
pub fn insert_late(edit history: History, edit yard: Yard, late: [Record]) -> Replay {
  require late.size > 0
  proved require is_in_order(late)
  proved require yard.is_after(history.records)
  claim yard.is_after(history.records)
  claim is_merged(history.records, old history.records, late)
  claim reports_changes(result.revisions, old history, history)
  claim result.rewound_only_for(late, old history.records)

  spec before = history.records
  var replayer = Replayer { outcome: Replay { late: late.size, known: history.records.size } }
  start = history.records.partition_point(record => record.stamp < late[0].stamp)
  var tail = history.rewind(start), next_late: Size = 0, next_old: Size = 0
  while next_late < late.size or next_old < tail.records.size {
    invariant replayer.accounts_for(history.records, before[..start + next_old])
    invariant is_merged(history.records, before[..start + next_old], late[..next_late])
    invariant next_late == late.size or history.precedes(late[next_late])
    invariant next_old == tail.records.size or history.precedes(tail.records[next_old])
    invariant every checkpoint in tail.checkpoints { checkpoint.is_true_of(before) }
    invariant reports_changes_up_to(
      start + next_old,
      replayer.outcome.revisions,
      old history,
      history,
    )

    if goes_first(late[next_late..], tail.records[next_old..]) {
      replayer.add_late(edit history, late[next_late], proof_only(before[..start + next_old]))
      next_late += 1
    } else {
      (record, was) = (tail.records[next_old], tail.cargoes[next_old])
      spec earlier = before[..start + next_old]
      if next_late < late.size and late[next_late].stamp == record.stamp {
        replayer.replace(edit history, record, was, late[next_late], proof_only(earlier))
        next_late += 1
      } else {
        replayer.put_back(edit history, record, was, proof_only(earlier))
      }

      next_old += 1
      if tail.checkpoints.last()?.position == start + next_old {
        var checkpoint = tail.checkpoints.pop() else never
        checkpoint.yard.edit_value(saved => replayer.update_yard(edit saved))
        history.save_checkpoint(checkpoint.yard)
      }
    }
  }

  replayer.update_yard(edit yard)
  replayer.outcome
}

// Whether the next record in order is the first of `late`, and not the first of `known`.
fn goes_first(late: [Record], known: [Record]) -> Bool {
  known.is_empty() or (not late.is_empty() and late[0].stamp < known[0].stamp)
}

fn Replayer.add_late(
  edit self,
  edit history: History,
  record: Record,
  before: ProofOnly<List<Record>>,
) {
  proved require history.precedes(record)
  proved require @accounts_for(history.records, before)
  claim @accounts_for(history.records, before)
  claim history.records == old history.records + [record]
  claim (old history.cargoes).is_prefix_of(history.cargoes)
  claim @outcome.revisions == old @outcome.revisions
  claim every pile in @outcome.piles { (old @outcome.piles).has(pile) or involves(record, pile) }

  movement = record.movement
  @rewind_piles(history, movement)
  cargo = match movement {
    :load(_, ore) => ore
    :transfer(from, _, wanted) | :ship(from, wanted) => @affected[from].scoop(wanted)
    :void => no_ore
  }

  @apply(movement, cargo)
  history.push(record, cargo)
}

// Puts `amended` in the place of a record that used to carry `was`.
fn Replayer.replace(
  edit self,
  edit history: History,
  record: Record,
  was: Ore,
  amended: Record,
  before: ProofOnly<List<Record>>,
) {
  proved require history.precedes(amended)
  proved require @accounts_for(history.records, before)
  claim @accounts_for(history.records, before + [record])
  claim history.records == old history.records + [amended]
  claim (old history.cargoes).is_prefix_of(history.cargoes)
  claim history.cargoes.last() is some(now)
    and is_noted(@outcome.revisions, old @outcome.revisions, revision_of(record, was, amended, now))
  claim every pile in @outcome.piles {
    (old @outcome.piles).has(pile) or involves(record, pile) or involves(amended, pile)
  }

  // Once the old reading's piles are being recomputed, leaving it out is all that it takes to undo
  // it.
  @rewind_piles(history, record.movement)
  @add_late(edit history, amended, proof_only(before + [record]))
  revision = revision_of(record, was, amended, history.cargoes.last() else never)
  if revision.was != revision.now { @outcome.revisions.push(revision) }
}

fn revision_of(record: Record, was: Ore, amended: Record, now: Ore) -> Revision {
  Revision {
    record: amended,
    was: record.movement.figures(was),
    now: amended.movement.figures(now),
  }
}

// Whether `revisions` adds this one to `earlier` if it's a real change, and otherwise adds nothing.
spec fn is_noted(revisions: [Revision], earlier: [Revision], revision: Revision) -> Bool {
  if revision.was != revision.now {
    revisions == earlier + [revision]
  } else {
    revisions == earlier
  }
}

// Puts back a record that used to carry `was`. A transfer only spreads the change to its target if
// its cargo is now different.
fn Replayer.put_back(
  edit self,
  edit history: History,
  record: Record,
  was: Ore,
  before: ProofOnly<List<Record>>,
) {
  proved require history.precedes(record)
  proved require @accounts_for(history.records, before)
  proved require exact(was) == carried(before, record.movement)
  claim @accounts_for(history.records, before + [record])
  claim history.records == old history.records + [record]
  claim (old history.cargoes).is_prefix_of(history.cargoes)
  claim if history.cargoes.last() is some(now) and now != was {
    @outcome.revisions == old @outcome.revisions + [revision_of(record, was, record, now)]
  } else {
    @outcome.revisions == old @outcome.revisions
  }

  claim every pile in @outcome.piles {
    (old @outcome.piles).has(pile) or (history.cargoes.last() != was and involves(record, pile))
  }

  movement = record.movement
  var now = was
  if movement.source() is some(from) and @affected.get(from) is some(held) {
    now = held.scoop(movement.weight())
  }

  if now != was {
    @outcome.revisions.push(revision_of(record, was, record, now))
    if movement.target() is some(to) { @rewind_pile(history, to) }
  }

  if @is_affected(movement) {
    @outcome.replayed += 1
    @apply(movement, now)
  }

  history.push(record, now)
}

fn Replayer.rewind_piles(edit self, history: History, movement: Movement) {
  if movement.source() is some(from) { @rewind_pile(history, from) }
  if movement.target() is some(to) { @rewind_pile(history, to) }
}

// Starts to follow a pile, from the last checkpoint.
fn Replayer.rewind_pile(edit self, history: History, pile: Pile) {
  claim @affected.has(pile)
  claim every other: Pile {
    if other == pile and not (old @affected).has(pile) {
      exact(@affected[pile]) == contents(history.records, pile)
    } else {
      @affected.get(other) == (old @affected).get(other)
    }
  }

  if @affected.has(pile) { return }

  // A record that touches another affected pile has been counted already.
  @outcome.replayed += history.since_checkpoint().count(record => {
    record.movement.touches(other => other == pile) and not @is_affected(record.movement)
  })

  @outcome.piles.add(pile)
  @affected[pile] = history.restore_pile(pile)
}

fn Replayer.is_affected(self, movement: Movement) -> Bool {
  movement.touches(pile => @affected.has(pile))
}

fn Replayer.apply(edit self, movement: Movement, cargo: Ore) {
  claim every pile: Pile { @affected.has(pile) == (old @affected).has(pile) }
  claim every pile: Pile {
    if @affected.get(pile) is some(now) and (old @affected).get(pile) is some(was) {
      exact(now) == changed(exact(was), pile, movement, exact(cargo))
    }
  }

  if movement.source() is some(from) and @affected.get(from) is some(held) {
    @affected[from] = held.minus(cargo)
  }

  if movement.target() is some(to) and @affected.get(to) is some(held) {
    @affected[to] = held.plus(cargo)
  }
}

// Updates a yard that was saved at this point in the old history, and stops following the piles
// that it had right.
fn Replayer.update_yard(edit self, edit yard: Yard) {
  claim every pile: Pile {
    yard.contents(pile) == ((old @affected).get(pile) else (old yard).contents(pile))
  }

  claim every pile: Pile {
    yard.contents(pile) == (@affected.get(pile) else (old yard).contents(pile))
  }

  @affected.retain((pile, held) => yard.contents(pile) != held)
  for pile, held in @affected { yard.set(pile, held) }
}
