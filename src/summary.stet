// The tables that are printed when a simulation has ended.
import unicode { format_table }
import ./history { History }
import ./ledger { Ledger }
import ./node { Node }
import ./ore { Ore, no_ore }
import ./records { Record }
import ./scenario { Mine, movement_words, ticket_text, time_text }
import ./tally { Tally }
import ./timeline { movement_text }
import ./network { Traffic }

pub fn text(mine: Mine, node: Node, tally: Tally, traffic: Traffic) -> Text {
  ledger = node.ledger
  var sections: List<Text> = [piles(mine, ledger), revised_shipments(mine, ledger.history, tally)]
  if not tally.amendments.is_empty() { sections.push(amended_tickets(mine, ledger.history, tally)) }
  if oversized_assays(mine, node) is some(listed) { sections.push(listed) }
  sections += [
    short_removals(mine, ledger.history),
    efforts(mine, tally),
    messages(traffic),
    balance(mine, ledger),
  ]
  sections.join("\n")
}

// The first `text_columns` are aligned left, and the numbers after them right.
fn section(title: Str, headings: List<Text>, text_columns: Size, rows: [List<Text>]) -> Text {
  if rows.is_empty() { return "{title}: none\n" }
  alignments =
    List.filled_by(headings.size, at => if at < text_columns { unicode.Align.left } else { :right })
  "{title}\n{format_table([headings] + rows, alignments)}"
}

fn ore_row(label: Str, ore: Ore) -> List<Text> {
  [label, ore.rock.with_commas(), ore.phosphate.with_commas(), ore.grade()]
}

fn ticket_cells(mine: Mine, record: Record) -> List<Text> {
  [
    ticket_text(mine, record.stamp.ticket()),
    time_text(record.stamp.time),
    movement_text(mine, record.movement),
  ]
}

fn piles(mine: Mine, ledger: Ledger) -> Text {
  rows =
    List.filled_by(mine.piles.size, pile => ore_row(mine.piles[pile], ledger.yard.contents(pile)))
  section("Piles", ["pile", "rock kg", "phosphate kg", "grade"], 1, rows)
}

fn revised_shipments(mine: Mine, history: History, tally: Tally) -> Text {
  var rows = List<List<Text>>()
  for at, record in history.records {
    weighing = tally.weighings[record.stamp.ticket()]
    if weighing.first_keyed is not :ship(_, _) or weighing.revisions == 0 { continue }
    (was, now) = (weighing.first_estimate, history.cargoes[at])
    figures: List<Text> = [
      change_text(was.rock.with_commas(), now.rock.with_commas()),
      change_text(was.phosphate.with_commas(), now.phosphate.with_commas()),
      change_text(was.grade(), now.grade()),
      weighing.revisions.with_commas(),
    ]
    rows.push(ticket_cells(mine, record) + figures)
  }

  headings: List<Text> = [
    "ticket", "weighed", "movement", "rock kg", "phosphate kg", "grade", "revisions",
  ]
  section("Revised shipments", headings, 3, rows)
}

fn change_text(was: Str, now: Str) -> Text {
  if was == now { now } else { "{was} -> {now}" }
}

fn amended_tickets(mine: Mine, history: History, tally: Tally) -> Text {
  var rows = List<List<Text>>()
  for record in history.records {
    ticket = record.stamp.ticket()
    count = tally.amendments.get(ticket) else continue
    rows.push([
      ticket_text(mine, ticket),
      time_text(record.stamp.time),
      movement_words(mine, tally.weighings[ticket].first_keyed),
      movement_words(mine, record.movement),
      count.with_commas(),
    ])
  }

  section("Amended tickets", ["ticket", "weighed", "first keyed", "now", "amendments"], 4, rows)
}

// These don't count, which nothing else in a run would show. Returns none if there aren't any.
fn oversized_assays(mine: Mine, node: Node) -> Text? {
  var rows = List<List<Text>>()
  for record in node.ledger.history.records {
    :load(_, ore) = record.movement else continue
    phosphate = node.standing_assay(record.stamp.ticket()) else continue
    if ore.assayed(phosphate) is none {
      rows.push(ticket_cells(mine, record) + [ore.rock.with_commas(), phosphate.with_commas()])
    }
  }

  if rows.is_empty() { return none }
  headings: List<Text> = ["ticket", "weighed", "movement", "rock kg", "assay kg"]
  section("Assays larger than their load, and not counted", headings, 3, rows)
}

fn short_removals(mine: Mine, history: History) -> Text {
  var rows = List<List<Text>>()
  for at, record in history.records {
    shortfall = record.movement.shortfall(history.cargoes[at]) else continue
    rows.push(
      ticket_cells(mine, record) + [record.movement.weight().with_commas(), shortfall.with_commas()]
    )
  }

  section(
    "Removals still larger than their pile",
    ["ticket", "weighed", "movement", "on the scale kg", "short by kg"],
    3,
    rows,
  )
}

fn efforts(mine: Mine, tally: Tally) -> Text {
  var rows = List<List<Text>>()
  for station, effort in tally.efforts {
    counts = [
      effort.late_records,
      effort.rewinds,
      effort.crashes,
      effort.replayed,
      effort.from_start,
    ]
    rows.push([mine.stations[station]] + counts.map(count => count.with_commas()))
  }

  headings: List<Text> = [
    "station", "late records", "rewinds", "crashes", "records replayed", "if from the start",
  ]
  section("History replayed", headings, 1, rows)
}

fn messages(traffic: Traffic) -> Text {
  Traffic { sent, repeated, lost } = traffic
  "Messages: {sent.with_commas()} sent, {repeated.with_commas()} repeated, {lost.with_commas()} lost\n"
}

fn balance(mine: Mine, ledger: Ledger) -> Text {
  var loaded = no_ore, shipped = no_ore, in_piles = no_ore
  for at, record in ledger.history.records {
    match record.movement {
      :load(_, ore) => loaded = loaded.plus(ore)
      :ship(_, _) => shipped = shipped.plus(ledger.history.cargoes[at])
      :transfer(_, _, _) | :void => {}
    }
  }

  for pile in 0..mine.piles.size { in_piles = in_piles.plus(ledger.yard.contents(pile)) }
  rows = [ore_row("loaded", loaded), ore_row("shipped", shipped), ore_row("in piles", in_piles)]
  section("Balance", ["ore", "rock kg", "phosphate kg", "grade"], 1, rows)
}
