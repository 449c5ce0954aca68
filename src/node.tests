import ./ore { no_ore }

const truckload = Ore { rock: 1000, phosphate: 300 }

fn Node.receive_all(edit self, messages: [Message]) {
  for message in messages {
    if message.to == @disk.station { _ = @receive(message) }
  }
}

// Polls until it's this peer's turn, and delivers its answer.
fn Node.catch_up_with(edit self, edit peer: Node) {
  for _ in @peers() {
    if @poll() is some(request) and request.to == peer.disk.station {
      @receive_all(peer.receive(request).messages)
    }
  }
}

test "a weighing goes to every peer, and counts once however often it arrives" {
  var pit = Node(0, 3, 4), port = Node(2, 3, 4)
  (_, sent) = pit.weigh(10, :load(0, truckload))
  expect sent.messages.map(message => message.to) == [1, 2]
  port.receive_all(sent.messages + sent.messages)
  expect port.ledger.yard.contents(0) == truckload
}

test "polling fetches a lost record, and one that overtook it" {
  var pit = Node(0, 2, 4), port = Node(1, 2, 4)
  _ = pit.weigh(10, :load(0, truckload))
  port.receive_all(pit.weigh(20, :load(0, truckload)).1.messages)
  expect port.ledger.yard.contents(0) == no_ore
  port.catch_up_with(edit pit)
  expect port.ledger.history.records == pit.ledger.history.records
}

test "a node passes on the records of a station that can't be reached" {
  var pit = Node(0, 3, 4), mill = Node(1, 3, 4), port = Node(2, 3, 4)
  mill.receive_all(pit.weigh(10, :load(0, truckload)).1.messages)
  port.catch_up_with(edit mill)
  expect port.ledger.yard.contents(0) == truckload
}

test "a node polls each of its peers in turn" {
  station = each(0..4)
  var node = Node(station, 4, 4), asked = List<Station>()
  for _ in 0..6 { asked.push(node.poll()?.to else panic("it has peers")) }
  expect (asked[..3] + [station]).sorted() == [0, 1, 2, 3]
  expect asked[3..] == asked[..3]
}

test "a node on its own sends nothing" {
  var pit = Node(0, 1, 4)
  expect pit.weigh(10, :load(0, truckload)).1.messages.is_empty()
  expect pit.poll() is none
}

test "a restart gives the same figures, and never reuses a ticket number" {
  weighings = each(0..40)
  var pit = Node(0, 1, 4)
  for at in 0..weighings {
    // The times jump about, so some records are earlier than the snapshot's newest.
    _ = pit.weigh(
      at * 7 % 11,
      if at % 3 == 0 { :ship(0, 1700) } else { :load(0, Ore { rock: 1000, phosphate: at }) },
    )
  }

  before = pit.ledger
  (node, recovery) = pit.crash().restart()
  expect node.ledger.history.records == before.history.records
  expect node.ledger.history.cargoes == before.history.cargoes
  expect node.ledger.yard.contents(0) == before.yard.contents(0)
  expect recovery.from_snapshot + recovery.from_journal == weighings
  expect recovery.from_journal <= max(weighings / 5, 3)

  pit = node
  expect pit.weigh(99, :ship(0, 1)).0.stamp.number == weighings + 1
}

test "a restart counts the snapshot's records that a late one makes it replay" {
  var pit = Node(0, 1, 100)
  for time in [10, 20, 30, 40, 15] { _ = pit.weigh(time, :load(0, truckload)) }
  (_, recovery) = pit.crash().restart()
  expect (recovery.from_snapshot, recovery.from_journal, recovery.replayed()) == (4, 1, 5)
}

const first_at_pit = TicketName { station: 0, number: 1 }

test "an amendment takes no ticket number, and the later of two in one second stands" {
  var pit = Node(0, 1, 4)
  _ = pit.weigh(10, :load(0, truckload))
  _ = pit.amend(20, first_at_pit, :rewrite(:void))
  _ = pit.amend(20, first_at_pit, :rewrite(:load(1, truckload)))
  expect (pit.ledger.yard.contents(0), pit.ledger.yard.contents(1)) == (no_ore, truckload)
  expect pit.weigh(30, :ship(0, 1)).0.stamp.number == 2
}

test "a waiting amendment survives a crash, and is passed on" {
  var pit = Node(0, 2, 4), lab = Node(1, 2, 4)
  _ = pit.weigh(10, :load(0, truckload))
  expect lab.amend(20, first_at_pit, :rewrite(:load(1, truckload))).1.replay is none

  // These make a snapshot due while the amendment is still waiting.
  for time in 21..25 { _ = lab.weigh(time, :load(2, truckload)) }
  lab = lab.crash().restart().0
  pit.catch_up_with(edit lab)
  lab.catch_up_with(edit pit)
  expect lab.ledger.yard.contents(1) == truckload
  expect lab.crash().restart().0.ledger.history.records == pit.ledger.history.records
}

test "amendments in one message that cancel out rewind nothing" {
  var pit = Node(0, 2, 4), port = Node(1, 2, 4)
  port.receive_all(pit.weigh(10, :load(0, truckload)).1.messages)
  _ = pit.amend(20, first_at_pit, :rewrite(:void))
  _ = pit.amend(30, first_at_pit, :rewrite(:load(0, truckload)))
  answer = pit.receive(port.poll() else panic("it has a peer")).messages[0]
  expect port.receive(answer).replay is none
  expect port.counts() == pit.counts()
}

test "a restart amends the snapshot's tickets again, and counts no amendment as a record" {
  var pit = Node(0, 1, 100)
  for time in 1..=5 { _ = pit.weigh(time, :load(0, truckload)) }
  _ = pit.amend(20, first_at_pit, :rewrite(:void))
  _ = pit.amend(20, TicketName { station: 0, number: 5 }, :rewrite(:void))
  (node, recovery) = pit.crash().restart()
  expect node.ledger.yard.contents(0).rock == 3000
  expect (recovery.from_snapshot, recovery.from_journal, recovery.replayed()) == (4, 1, 4)
}

test "an assay survives a crash, and revises the shipment when it's passed on" {
  var pit = Node(0, 2, 4), lab = Node(1, 2, 4)
  _ = pit.weigh(10, :load(0, truckload))
  _ = pit.weigh(15, :ship(0, 500))
  expect lab.amend(20, first_at_pit, :assay(400)).1.replay is none
  lab = lab.crash().restart().0
  answer = lab.receive(pit.poll() else panic("it has a peer")).messages[0]
  replay = pit.receive(answer).replay else panic("the load has changed")
  expect replay.revisions.map(
    revision => (revision.was.cargo.phosphate, revision.now.cargo.phosphate)
  ) == [(300, 400), (150, 200)]
  expect pit.crash().restart().0.ledger.yard.contents(0) == Ore { rock: 500, phosphate: 200 }
}
