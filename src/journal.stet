// Every record that a node has accepted. It holds each station's tickets from 1 up with no gaps, so
// one count for each station says exactly what it has.
import ./records { Record }

// How many tickets a journal has from each station.
pub type Counts = List<Size>

pub type Journal { by_station: List<List<Record>> }

pub fn Journal.new(station_count: Size) -> Journal {
  Journal { by_station: List.filled(station_count, List<Record>()) }
}

pub fn Journal.station_count(self) -> Size { @by_station.size }

pub fn Journal.counts(self) -> Counts { @by_station.map(tickets => tickets.size) }

// Adds a record if it's the next from its station. That refuses repeats, and also a record that has
// overtaken an earlier one, which will come again when the node asks for what it lacks.
pub fn Journal.accept(edit self, record: Record) -> Bool {
  edit tickets = @by_station[record.stamp.station]
  if record.stamp.ticket != tickets.size + 1 { return false }
  tickets.push(record)
  true
}

// Returns the records that a journal with these counts lacks, in an order that it will accept.
pub fn Journal.beyond(self, counts: [Size]) -> List<Record> {
  var lacking = List<Record>()
  for station, tickets in @by_station {
    if counts[station] < tickets.size { lacking.extend(tickets[counts[station]..]) }
  }

  lacking
}
