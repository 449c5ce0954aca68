// Collects what the summary needs from a simulation's events.
import ./ore { Ore }
import ./records { Movement, TicketName }
import ./replay { Replay }
import ./simulation { Event }

// What its own station first made of a weighing, and how often that station has revised it.
pub data Weighing { first_keyed: Movement, first_estimate: Ore, revisions: Size = 0 }

// How much history one station has replayed.
pub data Effort {
  late_records: Size = 0,
  rewinds: Size = 0,
  replayed: Size = 0,
  from_start: Size = 0,  // What `replayed` would be if every rewind went back to the start.
  crashes: Size = 0,
}

pub type Tally {
  pub readonly weighings: Map<TicketName, Weighing>,
  // These are counted apart from the weighings, since a ticket can be amended while it's on paper.
  pub readonly amendments: Map<TicketName, Int> = Map(),
  pub readonly efforts: List<Effort>,
}

pub fn Tally.new(station_count: Size) -> Tally {
  Tally { weighings: Map(), efforts: List.filled(station_count, Effort {}) }
}

pub fn Tally.note(edit self, event: Event) {
  edit effort = @efforts[event.station]
  match event.happening {
    :weighed(record, cargo) => @weighings[record.stamp.ticket()] = Weighing {
      first_keyed: record.movement,
      first_estimate: cargo,
    }
    :amended(amendment) => @amendments.increment(amendment.ticket)
    :replayed(replay) => {
      effort.add_rewind(replay)
      for revision in replay.revisions {
        ticket = revision.record.stamp.ticket()
        if ticket.station == event.station { @weighings[ticket].revisions += 1 }
      }
    }
    :crashed => effort.crashes += 1
    :restarted(recovery) => {
      effort.replayed += recovery.replayed()
      effort.from_start += recovery.from_snapshot + recovery.from_journal
    }
    :put_on_paper(_) | :disconnected | :reconnected | :shown(_) => {}
  }
}

fn Effort.add_rewind(edit self, replay: Replay) {
  @late_records += replay.late
  @rewinds += 1
  @replayed += replay.replayed
  @from_start += replay.known
}
