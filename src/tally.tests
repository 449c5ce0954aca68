import ./node { Recovery }
import ./simulation { Happening }

test "a station's effort adds up over its rewinds and restarts, and leaves the others' alone" {
  happenings: List<Happening> = [
    :replayed(Replay { late: 2, known: 10, replayed: 3 }),
    :crashed,
    :restarted(Recovery { from_snapshot: 8, from_journal: 4, replay: none }),
    :replayed(Replay { late: 1, known: 12, replayed: 5 }),
    :crashed,
    :restarted(Recovery {
      from_snapshot: 12,
      from_journal: 1,
      replay: Replay { late: 1, known: 12, replayed: 6 },
    }),
  ]
  var tally = Tally(2)
  for happening in happenings { tally.note(Event { time: 0, station: 1, happening }) }
  expect tally.efforts == [
    Effort {},
    Effort {
      late_records: 3,
      rewinds: 2,
      replayed: 3 + 4 + 5 + 7,
      from_start: 10 + 12 + 12 + 13,
      crashes: 2,
    },
  ]
}
