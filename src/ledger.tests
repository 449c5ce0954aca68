import ./helpers { Sketch, Small, expect_agreement, load, pile_count, record_at, ship, transfer }
import ./model { Model, replay_everything }
import ./records { Figures, Pile }
import ./replay { Revision }

test "records that arrive in order give the model's figures" (sketches: List<Sketch>) {
  expected =
    replay_everything(List.filled_by(sketches.size, at => sketches[at].record(at)), pile_count)
  var ledger = Ledger(3)
  for record in expected.records { expect ledger.merge([record]) is none }
  expect_agreement(ledger, expected)
}

fn figures_in(model: Model, at: Size) -> Figures {
  Figures {
    cargo: model.cargoes[at],
    shortfall: if model.shortfalls[at] > 0 { model.shortfalls[at] } else { none },
    is_void: model.records[at].movement == :void,
  }
}

// The earlier tickets whose figures differ between two full replays.
fn differences(before: Model, after: Model) -> List<Revision> {
  var revisions = List<Revision>()
  for at, record in after.records {
    earlier = before.records.find_where(known => known.stamp == record.stamp) else continue
    (was, now) = (figures_in(before, earlier), figures_in(after, at))
    if was != now { revisions.push(Revision { record, was, now }) }
  }

  revisions
}

fn piles_named(records: [Record]) -> Set<Pile> {
  var piles = Set<Pile>()
  for record in records {
    match record.movement {
      :load(pile, _) | :ship(pile, _) => piles.extend([pile])
      :transfer(from, to, _) => piles.extend([from, to])
      :void => {}
    }
  }

  piles
}

test "partial replay matches the model, reports each change, and rewinds no other pile" (
  batches: List<List<Sketch>>,
) {
  var ledger = Ledger(each(1, 2, 5, 1000)), before = replay_everything([], pile_count)
  for batch in batches {
    arrivals = List.filled_by(batch.size, at => batch[at].record(before.records.size + at))
    after = replay_everything(before.records + arrivals, pile_count)
    late = arrivals.filter(arrival => before.records.any(known => arrival.stamp < known.stamp))
    outcome = ledger.merge(arrivals)
    expect_agreement(ledger, after)
    expect (outcome is none) == late.is_empty()
    if outcome is some(done) {
      expect done.late == late.size
      expect done.revisions == differences(before, after)
      expect done.piles == piles_named(late + done.revisions.map(revision => revision.record))
      on_those_piles = before.records.count(record => done.piles.has_any(piles_named([record])))
      expect done.revisions.size <= done.replayed <= on_those_piles
    }

    before = after
  }
}

// `place` picks the ticket, so a batch often has one that the ledger knows already.
data Reading { place: Small, sketch: Sketch?, is_repeated: Bool }

test "tickets that come to read differently match the model, and rewind only what they reach" (
  batches: List<List<Reading>>,
) {
  var ledger = Ledger(each(1, 2, 5, 1000)), before = replay_everything([], pile_count)
  var tickets = Map<Int, Record>()
  for batch in batches {
    for reading in batch {
      tickets[reading.place] =
        record_at(reading.place, reading.sketch?.record(0).movement else :void)
    }

    arrivals =
      (batch + batch.filter(reading => reading.is_repeated)).map(reading => tickets[reading.place])
    after = replay_everything(tickets.values(), pile_count)
    replaced = before.records.filter(record => not after.records.has(record))
    late = after.records.filter(record => {
      not before.records.has(record) and before.records.any(known => record.stamp <= known.stamp)
    })

    outcome = ledger.merge(arrivals)
    expect_agreement(ledger, after)
    expect (outcome is none) == late.is_empty()
    if outcome is some(done) {
      expect (done.late, done.known) == (late.size, before.records.size)
      expect done.revisions == differences(before, after)
      expect done.piles
        == piles_named(replaced + late + done.revisions.map(revision => revision.record))
      expect done.replayed <= before.records.count(record => {
        after.records.has(record) and done.piles.has_any(piles_named([record]))
      })
    }

    before = after
  }
}

fn ledger_of(records: [Record], interval: Interval = 10) -> Ledger {
  var ledger = Ledger(interval)
  expect ledger.merge(records) is none
  ledger
}

fn Ledger.merge_late(edit self, record: Record) -> Replay {
  @merge([record]) else panic("it wasn't late")
}

test "a late load changes the grade of a shipment two transfers away" {
  shipment = ship(40, 2, 100)
  var ledger =
    ledger_of([load(10, 0, 1000, 200), transfer(20, 0, 1, 500), transfer(30, 1, 2, 200), shipment])
  done = ledger.merge_late(load(15, 0, 1000, 400))
  expect done.revisions.last() == Revision {
    record: shipment,
    was: Figures { cargo: Ore { rock: 100, phosphate: 20 }, shortfall: none, is_void: false },
    now: Figures { cargo: Ore { rock: 100, phosphate: 30 }, shortfall: none, is_void: false },
  }
}

test "a short removal is made up by earlier loads, never by later ones" {
  shipment = ship(20, 0, 1000)
  var ledger = ledger_of([load(10, 0, 600, 60), shipment, load(30, 0, 5000, 500)])
  expect shipment.movement.shortfall(ledger.history.cargoes[1]) == 400
  expect ledger.merge_late(load(11, 0, 300, 30)).revisions[0].now.shortfall == 100
  expect ledger.merge_late(load(12, 0, 100, 10)).revisions[0].now.shortfall is none

  // A late removal can make it short again.
  expect ledger.merge_late(ship(13, 0, 250)).revisions[0].now.shortfall == 250
}

test "replay starts at the last checkpoint, and leaves other piles alone" {
  var ledger = ledger_of(List.filled_by(1000, at => load(2 * at, at % 2, 100, 30)))
  done = ledger.merge_late(load(2 * 985 + 1, 0, 100, 10))

  // The checkpoint is after 980 records, and half of the last 20 are on the pile.
  expect done.replayed == 10
  expect done.piles.keys() == [0]
}

test "a pile that was emptied isn't replayed past its next checkpoint" {
  var ledger = ledger_of([load(10, 0, 100, 30), ship(20, 0, 5000)])
  _ = ledger.merge(List.filled_by(998, at => load(30 + at, 0, 100, 30)))
  expect ledger.merge_late(load(15, 0, 100, 10)).replayed == 10
}

test "a long run of late records gets checkpoints of its own" {
  var ledger = ledger_of([load(5000, 0, 100, 30)])
  _ = ledger.merge(List.filled_by(1000, at => load(2 * at, 0, 100, 30)))
  expect ledger.merge_late(load(2 * 995 + 1, 0, 100, 10)).replayed == 11
}

test "tickets that are keyed in newest first still get checkpoints" {
  var ledger = Ledger(10)
  for at in reverse 0..200 { _ = ledger.merge([load(2 * at, 0, 100, 30)]) }
  expect ledger.merge_late(load(2 * 198 + 1, 0, 100, 10)).replayed <= 20
}

test "a corrected ticket rewinds its old pile and then its new one, from the last checkpoint" {
  var ledger = ledger_of(List.filled_by(1000, at => load(at, at % 4, 100, 30)))
  done = ledger.merge_late(load(986, 0, 100, 30))
  expect done.piles.keys() == [2, 0]

  // The checkpoint is after 980 records. Ten of the last 20 are on those piles, with the ticket
  // itself.
  expect (done.late, done.replayed, done.known) == (1, 9, 1000)
  expect done.revisions.is_empty()
}
