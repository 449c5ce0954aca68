import ./records { Stamp }

fn ticket(station: Size, number: Size) -> Record {
  Record { stamp: Stamp { time: 0, station, ticket: number }, movement: :ship(0, 1) }
}

test "a repeat is refused, and so is a ticket that would leave a gap" {
  var journal = Journal(2)
  expect journal.accept(ticket(1, 1))
  expect not journal.accept(ticket(1, 1))
  expect not journal.accept(ticket(1, 3))
  expect journal.accept(ticket(1, 2))
  expect journal.counts() == [0, 2]
}

test "a peer is sent just what it lacks, even if it's ahead on another station" {
  var journal = Journal(2)
  for record in [ticket(0, 1), ticket(1, 1), ticket(1, 2), ticket(1, 3)] {
    expect journal.accept(record)
  }

  expect journal.beyond([5, 1]) == [ticket(1, 2), ticket(1, 3)]
  expect journal.beyond(journal.counts()).is_empty()
}
