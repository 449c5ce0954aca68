// Every record that a node has accepted. It holds each station's tickets from 1 up with no gaps, so
// one count for each station says exactly what it has.
import ./records { Record }

// How many tickets a journal has from each station.
pub type Counts = List<Size>

pub type Journal { by_station: List<List<Record>> }
  claim every station, tickets in @by_station {
    every at, record in tickets {
      record.stamp.station == station and record.stamp.ticket == at + 1
    }
  }

pub spec fn Journal.has(self, record: Record) -> Bool {
  @by_station.get(record.stamp.station) is some(tickets)
    and tickets.get(record.stamp.ticket - 1) == record
}

pub spec fn Journal.count_from(self, station: Int) -> Int { @by_station.get(station)?.size else 0 }

// Whether the journal has this record's ticket number from its station.
pub spec fn Journal.has_ticket(self, record: Record) -> Bool {
  record.stamp.ticket <= @count_from(record.stamp.station)
}

// Whether this is the first ticket that the journal lacks from its station.
pub spec fn Journal.awaits(self, record: Record) -> Bool {
  record.stamp.ticket == @count_from(record.stamp.station) + 1
}

// Whether none of these records has overtaken a ticket that the journal lacks.
pub spec fn Journal.is_ready_for(self, records: [Record]) -> Bool {
  every at, record in records {
    @has_ticket(record) or @awaits(record) or follows_on(records, at)
  }
}

// Whether each station's tickets run on from its count, with no gap.
pub spec fn resumes_from(records: [Record], counts: [Size]) -> Bool {
  every at, record in records {
    follows_on(records, at)
      or (counts.get(record.stamp.station) is some(count) and record.stamp.ticket == count + 1)
  }
}

// Whether the record at this position comes straight after its station's previous ticket.
spec fn follows_on(records: [Record], at: Int) -> Bool {
  0 < at < records.size
    and records[at].stamp.station == records[at - 1].stamp.station
    and records[at].stamp.ticket == records[at - 1].stamp.ticket + 1
}

// Whether a journal with these counts has this record's ticket.
pub spec fn covers(counts: [Size], record: Record) -> Bool {
  counts.get(record.stamp.station) is some(count) and record.stamp.ticket <= count
}

// Whether the journal has at least this many tickets from each station.
pub spec fn Journal.has_reached(self, counts: [Size]) -> Bool {
  counts.size == @by_station.size
    and every station, count in counts { count <= @by_station[station].size }
}

pub fn Journal.new(station_count: Size) -> Journal {
  claim result.by_station.size == station_count
  claim every record: Record { not result.has(record) }

  Journal { by_station: List.filled(station_count, List<Record>()) }
}

pub fn Journal.station_count(self) -> Size { @by_station.size }

pub fn Journal.counts(self) -> Counts {
  claim @has_reached(result)
  claim every record: Record { not @has(record) or covers(result, record) }
  claim every station, count in result { count == @count_from(station) }

  @by_station.map(tickets => tickets.size)
}

// Returns the records that were accepted.
pub fn Journal.accept_all(edit self, records: [Record]) -> List<Record> {
  claim @grew_from(old self, result)
  claim @took_in(old self, records)

  var accepted = List<Record>()
  for record in records {
    if @accept(record) { accepted.push(record) }
  }

  accepted
}

// Whether the journal has all that `earlier` had, and `added` lists each of its later tickets once.
pub spec fn Journal.grew_from(self, earlier: Journal, added: [Record]) -> Bool {
  (every record: Record {
    (@has(record) or not earlier.has(record))
      and added.count_of(record) == if @has(record) and not earlier.has(record) { 1 } else { 0 }
  })
    and every counts: List<Size> {
      if earlier.has_reached(counts) {
        @has_reached(counts) and added.all(record => not covers(counts, record))
      }
    }
}

// Whether the journal gained nothing but offered records, and has all of their tickets unless one
// of them left a gap.
pub spec fn Journal.took_in(self, earlier: Journal, offered: [Record]) -> Bool {
  (every record: Record {
    not @has(record) or earlier.has(record) or offered.has(record)
  })
    and (every station: Size { @count_from(station) >= earlier.count_from(station) })
    and (not earlier.is_ready_for(offered) or every record in offered { @has_ticket(record) })
}

// Adds a record if it's the next from its station. That refuses repeats, and also a record that has
// overtaken an earlier one, which will come again when the node asks for what it lacks.
fn Journal.accept(edit self, record: Record) -> Bool {
  claim every counts: List<Size> {
    if (old self).has_reached(counts) {
      @has_reached(counts) and not (result and covers(counts, record))
    }
  }

  claim result == (old self).awaits(record)
  claim every station: Size {
    @count_from(station)
      == (old self).count_from(station)
        + if result and station == record.stamp.station { 1 } else { 0 }
  }

  claim if result { not (old self).has(record) }
  claim every other: Record {
    @has(other) == ((old self).has(other) or (result and other == record))
  }

  edit tickets = @by_station[record.stamp.station]
  if record.stamp.ticket != tickets.size + 1 { return false }
  tickets.push(record)
  true
}

// Returns the records that a journal with these counts lacks, in an order that it will accept.
pub fn Journal.beyond(self, counts: [Size]) -> List<Record> {
  claim every record: Record {
    result.count_of(record) == if @has(record) and not covers(counts, record) { 1 } else { 0 }
  }

  claim resumes_from(result, counts)

  var lacking = List<Record>()
  for station, tickets in @by_station {
    invariant every record: Record {
      lacking.count_of(record)
        == if record.stamp.station < station and @has(record) and not covers(counts, record) {
          1
        } else {
          0
        }
    }

    if counts[station] < tickets.size { lacking.extend(tickets[counts[station]..]) }
  }

  lacking
}
