// What stations key in and pass to each other: weighings, and amendments to their tickets.
import ./ore { Kilograms }
import ./records { Movement, Record, Station, TicketName, Time }

// Names an amendment, and decides which of a ticket's rewrites stands, and which of its assays: the
// highest. Each station numbers its amendments from 1, apart from its tickets.
pub data Rank { time: Time, station: Station, number: Size }

pub Rank is Ordered

pub type Change =
  | rewrite(Movement)  // The ticket should read like this: a correction, or `:void` to void it.
  | assay(phosphate: Kilograms)  // The lab found this much in the load, however its ticket reads.

pub data Amendment { rank: Rank, ticket: TicketName, change: Change }

// A weighing's record stays as it was first keyed in.
pub type Entry = weighing(Record) | amendment(Amendment)

// Each station has two series of entries, so that a gap in one doesn't hold up the other.
pub const series_per_station = 2

pub fn ticket_series(station: Station) -> Int { series_per_station * station }

pub fn amendment_series(station: Station) -> Int { series_per_station * station + 1 }

pub fn Entry.series(self) -> Int {
  match self {
    :weighing(record) => ticket_series(record.stamp.station)
    :amendment(amendment) => amendment_series(amendment.rank.station)
  }
}

// The entry's place in its series, from 1.
pub fn Entry.number(self) -> Size {
  match self {
    :weighing(record) => record.stamp.number
    :amendment(amendment) => amendment.rank.number
  }
}

// The ticket that this entry issues or amends.
pub fn Entry.ticket(self) -> TicketName {
  match self {
    :weighing(record) => record.stamp.ticket()
    :amendment(amendment) => amendment.ticket
  }
}

// Whether any of these entries issues or amends this ticket.
pub spec fn mentions(entries: [Entry], ticket: TicketName) -> Bool {
  any entry in entries { entry.ticket() == ticket }
}
