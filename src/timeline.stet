// Words the events of a simulation as they happen.
import ./entries { Amendment }
import ./node { Recovery }
import ./ore { Ore }
import ./records { Figures, Movement, Station }
import ./replay { Replay, Revision }
import ./scenario { Action, Mine, movement_words, ticket_text, time_text }
import ./simulation { Event }
import ./yard { Yard }

pub fn lines(mine: Mine, event: Event) -> List<Text> {
  sentences: List<Text> = match event.happening {
    :weighed(record, cargo) => [
      "{ticket_text(mine, record.stamp.ticket())} {movement_text(mine, record.movement)}: {figures_text(record.movement.figures(cargo))}",
    ]
    :amended(amendment) => [amendment_text(mine, amendment)]
    :put_on_paper(action) => ["is down, so {paper_text(mine, action)} waits on paper"]
    :replayed(replay) => replay_sentences(mine, event.station, replay)
    :disconnected => ["is disconnected"]
    :reconnected => ["is reconnected"]
    :crashed => ["crashes"]
    :restarted(recovery) => [recovery_text(recovery)]
    :shown(some(yard)) => pile_sentences(mine, yard)
    :shown(none) => ["is down, and has nothing to show"]
  }

  sentences.map(sentence => "{time_text(event.time)} [{mine.stations[event.station]}] {sentence}")
}

pub fn movement_text(mine: Mine, movement: Movement) -> Text {
  match movement {
    :load(to, _) => "load onto {mine.piles[to]}"
    :transfer(from, to, _) => "transfer from {mine.piles[from]} to {mine.piles[to]}"
    :ship(from, _) => "shipment from {mine.piles[from]}"
    :void => "void"
  }
}

fn amendment_text(mine: Mine, amendment: Amendment) -> Text {
  ticket = ticket_text(mine, amendment.ticket)
  match amendment.change {
    :rewrite(:void) => "voids {ticket}"
    :rewrite(movement) => "corrects {ticket} to {movement_words(mine, movement)}"
    :assay(phosphate) => "assays {ticket} at {phosphate}"
  }
}

fn paper_text(mine: Mine, action: Action) -> Text {
  match action {
    :weigh(_, movement) => "a {movement_text(mine, movement)}"
    :amend(ticket, :rewrite(:void)) => "a void of {ticket_text(mine, ticket)}"
    :amend(ticket, :rewrite(_)) => "a correction of {ticket_text(mine, ticket)}"
    :amend(ticket, :assay(_)) => "an assay of {ticket_text(mine, ticket)}"
    :control(_) => panic("only weighings and amendments wait on paper")
  }
}

fn ore_text(ore: Ore) -> Text {
  if ore.rock == 0 { "nothing" } else { "{ore.rock.with_commas()} kg at {ore.grade()}" }
}

fn figures_text(figures: Figures) -> Text {
  if figures.is_void { return "void" }
  shortfall = figures.shortfall else return ore_text(figures.cargo)
  "{ore_text(figures.cargo)} (SHORT by {shortfall.with_commas()} kg)"
}

// Every station makes the same revisions in the end, so each announces only those of its own
// tickets.
fn replay_sentences(mine: Mine, station: Station, replay: Replay) -> List<Text> {
  late = replay.late.with_noun("late record")
  names = replay.piles.keys().map(pile => mine.piles[pile])
  piles: Text = if names.is_empty() { "nothing" } else { names.join(", ") }
  replayed = "{replay.replayed.with_commas()} of {replay.known.with_noun("record")}"
  var sentences: List<Text> = ["gets {late}, rewinds {piles} and replays {replayed}"]
  for revision in replay.revisions {
    if revision.record.stamp.station == station { sentences.push(revision_text(mine, revision)) }
  }

  sentences
}

// A change of a few kilograms doesn't show in the grade, so this gives the phosphate's change too.
fn revision_text(mine: Mine, revision: Revision) -> Text {
  Revision { record, was, now } = revision
  change = now.cargo.phosphate - was.cargo.phosphate
  sign = if change < 0 { "" } else { "+" }
  cargoes = "from {figures_text(was)} to {figures_text(now)}"
  "revises {ticket_text(mine, record.stamp.ticket())} {cargoes}, {sign}{change.with_commas()} kg phosphate"
}

fn recovery_text(recovery: Recovery) -> Text {
  known = (recovery.from_snapshot + recovery.from_journal).with_noun("record")
  "restarts from its snapshot, and replays {recovery.replayed().with_commas()} of {known}"
}

fn pile_sentences(mine: Mine, yard: Yard) -> List<Text> {
  List.filled_by(
    mine.piles.size,
    pile => "sees {ore_text(yard.contents(pile))} in {mine.piles[pile]}",
  )
}
