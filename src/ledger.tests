import ./model { Model, replay_everything }
import ./records { Movement, Stamp }

// With so few piles, times and kilograms, records often tie, round, and empty a pile.
const pile_count = 4
type SmallPile = Int where 0 <= it < pile_count
type Small = Int where 0 <= it <= 20
type Kind = load | transfer | ship

data Sketch {
  time: Small,
  station: SmallPile,
  kind: Kind,
  from: SmallPile,
  to: SmallPile,
  waste: Small,
  phosphate: Small,
}

fn Sketch.record(self, ticket: Size) -> Record {
  rock = @waste + @phosphate
  movement: Movement = match @kind {
    :load => :load(@to, Ore { rock, phosphate: @phosphate })
    :transfer => :transfer(@from, @to, rock)
    :ship => :ship(@from, rock)
  }

  Record { stamp: Stamp { time: @time, station: @station, ticket }, movement }
}

fn expect_agreement(ledger: Ledger, expected: Model) {
  expect ledger.history.records == expected.records
  expect ledger.history.cargoes == expected.cargoes
  for pile, ore in expected.piles { expect ledger.yard.contents(pile) == ore }
  for at, record in expected.records {
    flag = if expected.shortfalls[at] > 0 { some(expected.shortfalls[at]) } else { none }
    expect record.movement.shortfall(ledger.history.cargoes[at]) == flag
  }
}

test "records that arrive in order give the model's figures" (sketches: List<Sketch>) {
  expected =
    replay_everything(List.filled_by(sketches.size, at => sketches[at].record(at)), pile_count)
  var ledger = Ledger(3)
  for record in expected.records { ledger.append(record) }
  expect_agreement(ledger, expected)
}
