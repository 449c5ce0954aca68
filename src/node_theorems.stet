// What follows from a node's rules and their claims. None of this runs.
part of node

// If a poll and its answer both get through, the node has caught up with that peer. It has each of
// the peer's entries, unless it had that number already.
pub fn one_answer_is_enough(take node: Node, take peer: Node) -> ProofOnly<Bool> {
  claim result

  spec before = node
  request = node.poll() else return proof_only(node.disk.journal.station_count() <= 1)
  if peer.receive(request).messages is [answer] { _ = node.receive(answer) }
  proof_only(
    every entry: Entry {
      not peer.has(entry) or node.has(entry) or before.disk.journal.has_number(entry)
    }
  )
}

spec fn Node.has_for(self, stamp: Stamp, amendment: Amendment) -> Bool {
  @has(:amendment(amendment))
    and amendment.ticket.station == stamp.station
    and amendment.ticket.number == stamp.number
}

// Whether the node has this amendment to this ticket, and no later one of its kind. They go by
// time, then by station, and then in the order that their station keyed them in.
spec fn Node.upholds(self, stamp: Stamp, amendment: Amendment) -> Bool {
  @has_for(stamp, amendment) and every other: Amendment {
    (a, b) = (other.rank, amendment.rank)
    if @has_for(stamp, other) and (other.change is :assay(_)) == (amendment.change is :assay(_)) {
      (a.time, a.station, a.number) <= (b.time, b.station, b.number)
    }
  }
}

// Whether the ticket's standing correction or void says this, or it has none and was keyed so.
spec fn Node.has_as_written(self, first_keyed: Record, written: Movement) -> Bool {
  (any amendment: Amendment {
    @upholds(first_keyed.stamp, amendment) and amendment.change == :rewrite(written)
  })
    or (written == first_keyed.movement and every amendment: Amendment {
      not @has_for(first_keyed.stamp, amendment) or amendment.change is :assay(_)
    })
}

// Each ticket that a node has is in its figures, in its first place in history. It reads as its
// standing correction or void says, or as first keyed if it has none. A load then takes the
// phosphate of its standing assay, earlier or later, if it has that much rock.
pub proof fn tickets_read_as_amended(node: Node, first_keyed: Record, written: Movement) {
  require node.has(:weighing(first_keyed))
  require node.has_as_written(first_keyed, written)

  spec records = node.ledger.history.records
  spec stamp = first_keyed.stamp

  claim records.has(Record { stamp, movement: written }) or any amendment: Amendment {
    node.has_for(stamp, amendment) and amendment.change is :assay(_)
  }

  claim every amendment: Amendment {
    if node.upholds(stamp, amendment) and amendment.change is :assay(phosphate) {
      if written is :load(to, ore) and phosphate <= ore.rock {
        records.has(Record { stamp, movement: :load(to, Ore { rock: ore.rock, phosphate }) })
      } else {
        records.has(Record { stamp, movement: written })
      }
    }
  }
}

// An amendment can't put ore in the figures unless its ticket has arrived.
pub proof fn every_record_was_weighed(node: Node, record: Record) {
  require node.ledger.history.records.has(record)
  claim any first_keyed: Record {
    node.has(:weighing(first_keyed)) and first_keyed.stamp == record.stamp
  }
}

// Two nodes that have the same entries show the same figures, whatever order those arrived in, and
// whatever crashes there were.
pub proof fn same_entries_give_same_figures(a: Node, b: Node) {
  require every entry: Entry { a.has(entry) == b.has(entry) }

  claim a.ledger.history.records == b.ledger.history.records
  claim a.ledger.history.cargoes == b.ledger.history.cargoes
  claim every pile: Pile { a.ledger.yard.contents(pile) == b.ledger.yard.contents(pile) }

  prove every ticket: TicketName {
    a.disk.journal.reading(ticket) == b.disk.journal.reading(ticket)
  } by {
    journal.same_entries_read_alike(a.disk.journal, b.disk.journal, ticket)
  }

  ledger.same_records_give_same_figures(a.ledger, b.ledger)
}

// A node comes back from a crash with the figures that it had, so it has no revision to report.
pub fn a_crash_changes_no_figure(node: Node) -> ProofOnly<Bool> {
  claim result

  (restarted, _) = (copy node).crash().restart()
  proof same_entries_give_same_figures(node, restarted)
  proof_only(
    restarted.ledger.history.records == node.ledger.history.records
      and restarted.ledger.history.cargoes == node.ledger.history.cargoes
      and every pile: Pile {
        restarted.ledger.yard.contents(pile) == node.ledger.yard.contents(pile)
      }
  )
}

// No figure changes in silence. Wherever a ticket has moved to in the history, and however it now
// reads, if its figures differ, the reaction has a revision from the old ones to the new ones.
pub proof fn no_change_is_silent(
  before: Node,
  reaction: Reaction,
  after: Node,
  from: Size,
  to: Size,
) {
  spec was = before.ledger.history
  spec now = after.ledger.history

  require reaction.reports(before, after)
  require from < was.records.size, to < now.records.size
  require was.records[from].stamp == now.records[to].stamp

  spec old_figures = was.records[from].movement.figures(was.cargoes[from])
  spec new_figures = now.records[to].movement.figures(now.cargoes[to])

  claim old_figures == new_figures
    or (reaction.replay is some(replay) and any revision in replay.revisions {
      revision.record.stamp == now.records[to].stamp
        and revision.was == old_figures
        and revision.now == new_figures
    })
}
