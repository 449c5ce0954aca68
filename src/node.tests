import ./ore { Ore, no_ore }

const truckload = Ore { rock: 1000, phosphate: 300 }

fn Node.receive_all(edit self, messages: [Message]) {
  for message in messages {
    if message.to == @station { _ = @receive(message) }
  }
}

// Polls until it's this peer's turn, and delivers its answer.
fn Node.catch_up_with(edit self, edit peer: Node) {
  for _ in @peers() {
    if @poll() is some(request) and request.to == peer.station {
      @receive_all(peer.receive(request).messages)
    }
  }
}

test "a weighing goes to every peer, and counts once however often it arrives" {
  var pit = Node(0, 3, 4), port = Node(2, 3, 4)
  (_, sent) = pit.weigh(10, :load(0, truckload))
  expect sent.messages.map(message => message.to) == [1, 2]
  port.receive_all(sent.messages + sent.messages)
  expect port.ledger.yard.contents(0) == truckload
}

test "polling fetches a lost record, and one that overtook it" {
  var pit = Node(0, 2, 4), port = Node(1, 2, 4)
  _ = pit.weigh(10, :load(0, truckload))
  port.receive_all(pit.weigh(20, :load(0, truckload)).1.messages)
  expect port.ledger.yard.contents(0) == no_ore
  port.catch_up_with(edit pit)
  expect port.ledger.history.records == pit.ledger.history.records
}

test "a node passes on the records of a station that can't be reached" {
  var pit = Node(0, 3, 4), mill = Node(1, 3, 4), port = Node(2, 3, 4)
  mill.receive_all(pit.weigh(10, :load(0, truckload)).1.messages)
  port.catch_up_with(edit mill)
  expect port.ledger.yard.contents(0) == truckload
}

test "a node on its own sends nothing" {
  var pit = Node(0, 1, 4)
  expect pit.weigh(10, :load(0, truckload)).1.messages.is_empty()
  expect pit.poll() is none
}
