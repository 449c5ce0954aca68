// The terms that the claims in node.stet are written in. None of this runs.
part of node

pub spec fn Node.journal(self) -> Journal { @disk.journal }

pub spec fn Node.has(self, entry: Entry) -> Bool { @disk.journal.has(entry) }

// Whether this entry is new since `earlier`, and nothing else is.
spec fn Node.gained_only(self, earlier: Node, added: Entry) -> Bool {
  not earlier.has(added)
    and every entry: Entry { @has(entry) == (earlier.has(entry) or entry == added) }
}

// Whether there's a message with this entry for every other station.
spec fn Node.tells_every_peer(self, messages: [Message], entry: Entry) -> Bool {
  every peer in 0..@disk.journal.station_count() {
    peer == @disk.station
      or messages.any(sent => sent.to == peer and sent.body.value == :entries([entry]))
  }
}

// Whether the reaction has a revision for each figure that changed, and for no other.
pub spec fn Reaction.reports(self, before: Node, after: Node) -> Bool {
  reports_changes(@replay?.revisions else [], before.ledger.history, after.ledger.history)
}

// Whether the replay that led from `before` to `after` left alone every pile that no late record
// reached.
spec fn spares_other_piles(replay: Replay?, before: Ledger, after: Ledger) -> Bool {
  done = replay else return true
  known = before.history.records
  done.rewound_only_for(late_among(after.history.records, known), known)
}

// Whether each message is from this node, and holds only entries that it has.
spec fn Node.vouches_for(self, messages: [Message]) -> Bool {
  every message in messages {
    message.from == @disk.station
      and if message.body is :entries(sent) {
        every entry in sent { @has(entry) }
      }
  }
}

// Whether `entries` has just this node's entries beyond these counts, with no gaps.
spec fn Node.has_beyond(self, counts: [Size], entries: [Entry]) -> Bool {
  resumes_from(entries, counts) and every entry: Entry {
    entries.count_of(entry) == if @has(entry) and not covers(counts, entry) { 1 } else { 0 }
  }
}
