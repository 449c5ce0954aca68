import ./entries { Change, Rank }
import ./helpers { load_onto }
import ./records { Stamp }

fn weighing(station: Size, number: Size) -> Entry {
  :weighing(Record { stamp: Stamp { time: 0, station, number }, movement: :ship(0, 1) })
}

const first_ticket = TicketName { station: 0, number: 1 }

const first_load = Entry.weighing(Record {
  stamp: Stamp { time: 0, station: 0, number: 1 },
  movement: load_onto(0, 100, 20),
})

fn amending(time: Size, station: Size, number: Size, change: Change) -> Entry {
  rank = Rank { time, station, number }
  :amendment(Amendment { rank, ticket: first_ticket, change })
}

test "a repeat is refused, and so is a ticket that would leave a gap" {
  var journal = Journal(2)
  expect journal.accept(weighing(1, 1))
  expect not journal.accept(weighing(1, 1))
  expect not journal.accept(weighing(1, 3))
  expect journal.accept(weighing(1, 2))
  expect journal.counts() == [0, 0, 2, 0]
}

test "a peer is sent just what it lacks, even if it's ahead on another station" {
  var journal = Journal(2)
  for record in [weighing(0, 1), weighing(1, 1), weighing(1, 2), weighing(1, 3)] {
    expect journal.accept(record)
  }

  expect journal.beyond([5, 0, 1, 0]) == [weighing(1, 2), weighing(1, 3)]
  expect journal.beyond(journal.counts()).is_empty()
}

test "an amendment waits for its ticket, and a missing one holds up no ticket" {
  var journal = Journal(1)
  expect journal.accept(amending(5, 0, 1, :rewrite(:void)))
  expect not journal.accept(amending(7, 0, 3, :rewrite(:ship(0, 3))))
  expect journal.reading(first_ticket) is none
  expect journal.accept(weighing(0, 1))
  expect journal.reading(first_ticket)?.movement == :void
}

test "the latest amendment stands, by time and then by station, whichever arrives first" {
  (outranked, latest) = each(
    (amending(5, 1, 1, :rewrite(:void)), amending(6, 0, 1, :rewrite(:ship(0, 9)))),
    (amending(5, 0, 1, :rewrite(:void)), amending(5, 1, 1, :rewrite(:ship(0, 9)))),
  )
  var journal = Journal(2)
  _ = journal.accept_all(
    each([weighing(0, 1), outranked, latest], [latest, weighing(0, 1), outranked])
  )
  expect journal.reading(first_ticket)?.movement == :ship(0, 9)
}

test "the latest assay stands beside an earlier or a later correction, whichever arrives first" {
  (outranked, latest) = each(
    (amending(5, 1, 1, :assay(31)), amending(6, 0, 1, :assay(30))),
    (amending(5, 0, 1, :assay(31)), amending(5, 1, 1, :assay(30))),
  )
  var entries = [
    first_load,
    outranked,
    latest,
    amending(each(4, 7), 2, 1, :rewrite(load_onto(1, 90, 10))),
  ]
  for at in 1..4 { entries.swap(at, each(0..=at)) }
  var journal = Journal(3)
  _ = journal.accept_all(entries)
  expect journal.reading(first_ticket)?.movement == load_onto(1, 90, 30)
}

test "an assay doesn't revive a void ticket, and counts once a correction does" {
  var journal = Journal(1)
  _ = journal.accept_all([
    first_load,
    amending(1, 0, 1, :rewrite(:void)),
    amending(2, 0, 2, :assay(30)),
  ])
  expect journal.reading(first_ticket)?.movement == :void
  expect journal.accept(amending(3, 0, 3, :rewrite(load_onto(0, 90, 10))))
  expect journal.reading(first_ticket)?.movement == load_onto(0, 90, 30)
}

test "an assay only counts while its load has that much rock" {
  var journal = Journal(1)
  _ = journal.accept_all([
    first_load,
    amending(1, 0, 1, :assay(30)),
    amending(2, 0, 2, :assay(101)),
  ])
  expect journal.reading(first_ticket)?.movement == load_onto(0, 100, 20)
  expect journal.accept(amending(3, 0, 3, :rewrite(load_onto(0, 101, 10))))
  expect journal.reading(first_ticket)?.movement == load_onto(0, 101, 101)
  expect journal.accept(amending(4, 0, 4, :rewrite(load_onto(0, 50, 5))))
  expect journal.reading(first_ticket)?.movement == load_onto(0, 50, 5)
}
