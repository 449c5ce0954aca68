// Every weighing and amendment that a node has accepted. It holds each series of entries from 1 up
// with no gaps, so one count for each series says exactly what it has.
import ./entries { Amendment, Entry, mentions, series_per_station, ticket_series }
import ./ore { Kilograms }
import ./records { Record, TicketName }

// How many entries a journal has from each series.
pub type Counts = List<Size>

// The highest of each ticket's amendments of one kind, even if the ticket hasn't arrived.
type Standing = Map<TicketName, Amendment>

pub type Journal {
  by_series: List<List<Entry>>,
  sizes: Counts,  // Every poll reads all of these, which is faster if they're side by side.
  rewrites: Standing = Map(),
  assays: Standing = Map(),
}
  claim @by_series.size % series_per_station == 0
  claim @sizes.size == @by_series.size
  claim every series, held in @by_series { @sizes[series] == held.size }
  claim every series, held in @by_series {
    every at, entry in held { entry.series() == series and entry.number() == at + 1 }
  }
  claim has_the_highest(@rewrites, @by_series, of_assays: false)
  claim has_the_highest(@assays, @by_series, of_assays: true)

spec fn has_the_highest(standing: Standing, by_series: [List<Entry>], of_assays: Bool) -> Bool {
  (every ticket, amendment in standing {
    amendment.ticket == ticket
      and holds(by_series, :amendment(amendment))
      and (amendment.change is :assay(_)) == of_assays
  })
    and every amendment: Amendment {
      if holds(by_series, :amendment(amendment)) and (amendment.change is :assay(_)) == of_assays {
        standing.get(amendment.ticket) is some(highest) and amendment.rank <= highest.rank
      }
    }
}

spec fn holds(by_series: [List<Entry>], entry: Entry) -> Bool {
  by_series.get(entry.series()) is some(held) and held.get(entry.number() - 1) == entry
}

pub spec fn Journal.has(self, entry: Entry) -> Bool { holds(@by_series, entry) }

// Whether the journal has this ticket, and it now reads like this.
pub spec fn Journal.reads(self, record: Record) -> Bool {
  @reading(record.stamp.ticket()) == record
}

// A ticket's latest correction or void.
pub spec fn Journal.standing_rewrite(self, ticket: TicketName) -> Amendment? {
  @rewrites.get(ticket)
}

// Whether the journal has an entry beyond these counts that issues or amends this ticket.
pub spec fn Journal.has_news_of(self, ticket: TicketName, counts: [Size]) -> Bool {
  any entry: Entry {
    @has(entry) and entry.ticket() == ticket and not covers(counts, entry)
  }
}

// Whether `records` has only the journal's tickets, and has each as it now reads, unless there's
// news of it beyond these counts.
pub spec fn Journal.agrees_up_to(self, counts: [Size], records: [Record]) -> Bool {
  (every record in records { @reading(record.stamp.ticket())?.stamp == record.stamp })
    and every record: Record {
      if @reads(record) {
        records.has(record) or @has_news_of(record.stamp.ticket(), counts)
      }
    }
}

pub spec fn Journal.count_from(self, series: Int) -> Int { @by_series.get(series)?.size else 0 }

// Whether the journal has this entry's number from its series.
pub spec fn Journal.has_number(self, entry: Entry) -> Bool {
  entry.number() <= @count_from(entry.series())
}

// Whether this is the first entry that the journal lacks from its series.
pub spec fn Journal.awaits(self, entry: Entry) -> Bool {
  entry.number() == @count_from(entry.series()) + 1
}

// Whether none of these entries has overtaken one that the journal lacks.
pub spec fn Journal.is_ready_for(self, entries: [Entry]) -> Bool {
  every at, entry in entries {
    @has_number(entry) or @awaits(entry) or follows_on(entries, at)
  }
}

// Whether each series runs on from its count, with no gap.
pub spec fn resumes_from(entries: [Entry], counts: [Size]) -> Bool {
  every at, entry in entries {
    follows_on(entries, at)
      or (counts.get(entry.series()) is some(count) and entry.number() == count + 1)
  }
}

// Whether the entry at this position comes straight after the previous one of its series.
spec fn follows_on(entries: [Entry], at: Int) -> Bool {
  0 < at < entries.size
    and entries[at].series() == entries[at - 1].series()
    and entries[at].number() == entries[at - 1].number() + 1
}

// Whether a journal with these counts has this entry's number.
pub spec fn covers(counts: [Size], entry: Entry) -> Bool {
  counts.get(entry.series()) is some(count) and entry.number() <= count
}

// Whether the journal has at least this many entries from each series.
pub spec fn Journal.has_reached(self, counts: [Size]) -> Bool {
  counts.size == @by_series.size
    and every series, count in counts { count <= @by_series[series].size }
}

pub fn Journal.new(station_count: Size) -> Journal {
  claim result.station_count() == station_count
  claim every entry: Entry { not result.has(entry) }

  series_count = series_per_station * station_count
  Journal {
    by_series: List.filled(series_count, List<Entry>()),
    sizes: List.filled(series_count, Size(0)),
  }
}

pub fn Journal.station_count(self) -> Size { @by_series.size / series_per_station }

pub fn Journal.next_number(self, series: Int) -> Size { @by_series[series].size + 1 }

pub fn Journal.counts(self) -> Counts {
  claim @has_reached(result)
  claim every entry: Entry { not @has(entry) or covers(result, entry) }
  claim every series, count in result { count == @count_from(series) }

  @sizes
}

// Returns the entries that were accepted.
pub fn Journal.accept_all(edit self, entries: [Entry]) -> List<Entry> {
  claim @grew_from(old self, result)
  claim @took_in(old self, entries)
  claim @reads_like(old self, result)

  var accepted = List<Entry>()
  for entry in entries {
    if @accept(entry) { accepted.push(entry) }
  }

  accepted
}

// Whether the journal has all that `earlier` had, and `added` lists each of its later entries once.
pub spec fn Journal.grew_from(self, earlier: Journal, added: [Entry]) -> Bool {
  (every entry: Entry {
    (@has(entry) or not earlier.has(entry))
      and added.count_of(entry) == if @has(entry) and not earlier.has(entry) { 1 } else { 0 }
  })
    and every counts: List<Size> {
      if earlier.has_reached(counts) {
        @has_reached(counts) and added.all(entry => not covers(counts, entry))
      }
    }
}

// Whether each ticket keeps its place in history, and reads as it did unless `added` mentions it.
pub spec fn Journal.reads_like(self, earlier: Journal, added: [Entry]) -> Bool {
  every ticket: TicketName {
    (mentions(added, ticket) or @reading(ticket) == earlier.reading(ticket))
      and if earlier.reading(ticket) is some(was) { @reading(ticket)?.stamp == was.stamp }
  }
}

// Whether the journal gained nothing but offered entries, and has all of their numbers unless one
// of them left a gap.
pub spec fn Journal.took_in(self, earlier: Journal, offered: [Entry]) -> Bool {
  (every entry: Entry { not @has(entry) or earlier.has(entry) or offered.has(entry) })
    and (every series: Size { @count_from(series) >= earlier.count_from(series) })
    and (not earlier.is_ready_for(offered) or every entry in offered { @has_number(entry) })
}

// Adds an entry if it's the next from its series. That refuses repeats, and also an entry that has
// overtaken an earlier one, which will come again when the node asks for what it lacks.
fn Journal.accept(edit self, entry: Entry) -> Bool {
  claim every counts: List<Size> {
    if (old self).has_reached(counts) {
      @has_reached(counts) and not (result and covers(counts, entry))
    }
  }

  claim result == (old self).awaits(entry)
  claim every series: Size {
    @count_from(series)
      == (old self).count_from(series) + if result and series == entry.series() { 1 } else { 0 }
  }

  claim if result { not (old self).has(entry) }
  claim every other: Entry {
    @has(other) == ((old self).has(other) or (result and other == entry))
  }

  claim every ticket: TicketName {
    ((result and ticket == entry.ticket()) or @reading(ticket) == (old self).reading(ticket))
      and if (old self).reading(ticket) is some(was) { @reading(ticket)?.stamp == was.stamp }
  }

  edit held = @by_series[entry.series()]
  if entry.number() != held.size + 1 { return false }
  held.push(entry)
  @sizes[entry.series()] = held.size
  if entry is :amendment(amendment) {
    edit standing = if amendment.change is :assay(_) { @assays } else { @rewrites }
    edit highest = standing.get_or_insert(amendment.ticket, amendment)
    if highest.rank < amendment.rank { highest = amendment }
  }

  true
}

// Returns a ticket as its standing amendments have it, or none if the ticket hasn't arrived.
pub fn Journal.reading(self, ticket: TicketName) -> Record? {
  claim if result is some(found) { found.stamp.ticket() == ticket }

  tickets = try @by_series.get(ticket_series(ticket.station))
  :weighing(record) = try tickets.get(ticket.number - 1) else return none
  @as_amended(record)
}

fn Journal.as_amended(self, record: Record) -> Record {
  rewritten = @as_rewritten(record)
  phosphate = @standing_assay(record.stamp.ticket()) else return rewritten
  Record { ..record, movement: rewritten.movement.assayed(phosphate) }
}

fn Journal.as_rewritten(self, record: Record) -> Record {
  if @rewrites.is_empty() { return record }  // This saves hashing the name.
  :rewrite(movement) = @rewrites.get(record.stamp.ticket())?.change else return record
  Record { ..record, movement }
}

// Returns the phosphate of a ticket's latest assay, whether or not that counts.
pub fn Journal.standing_assay(self, ticket: TicketName) -> Kilograms? {
  if @assays.is_empty() { return none }
  :assay(phosphate) = @assays.get(ticket)?.change else return none
  phosphate
}

// Returns the tickets that these of its entries issue or amend, as they now read.
pub fn Journal.readings(self, entries: [Entry]) -> List<Record> {
  proved require every entry in entries { @has(entry) }
  claim every record: Record {
    result.has(record) == (@reads(record) and mentions(entries, record.stamp.ticket()))
  }

  var records = List<Record>()
  records.reserve(entries.size)
  for at, entry in entries {
    invariant every record: Record {
      records.has(record) == (@reads(record) and mentions(entries[..at], record.stamp.ticket()))
    }

    match entry {
      :weighing(record) => records.push(@as_amended(record))
      :amendment(amendment) => if @reading(amendment.ticket) is some(record) {
        records.push(record)
      }
    }
  }

  records
}

// Returns the entries that a journal with these counts lacks, in an order that it will accept.
pub fn Journal.beyond(self, counts: [Size]) -> List<Entry> {
  claim every entry: Entry {
    result.count_of(entry) == if @has(entry) and not covers(counts, entry) { 1 } else { 0 }
  }

  claim resumes_from(result, counts)

  var lacking = List<Entry>()
  for series, held in @by_series {
    invariant every entry: Entry {
      lacking.count_of(entry)
        == if entry.series() < series and @has(entry) and not covers(counts, entry) { 1 } else { 0 }
    }

    if counts[series] < @sizes[series] { lacking.extend(held[counts[series]..]) }
  }

  lacking
}

// How a ticket reads depends only on which entries a journal has, and not on their order of
// arrival.
pub proof fn same_entries_read_alike(a: Journal, b: Journal, ticket: TicketName) {
  require every entry: Entry { a.has(entry) == b.has(entry) }
  claim a.reading(ticket) == b.reading(ticket)

  // Each journal has the other's highest amendments, so the same ones stand in both.
  if a.rewrites.get(ticket) is some(highest) { prove b.has(:amendment(highest)) }
  if b.rewrites.get(ticket) is some(highest) { prove a.has(:amendment(highest)) }
  if a.assays.get(ticket) is some(highest) { prove b.has(:amendment(highest)) }
  if b.assays.get(ticket) is some(highest) { prove a.has(:amendment(highest)) }
}
