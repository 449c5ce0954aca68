// What the command should print about ore, if each weighing or amendment reaches every station
// before the next one is made. It replays everything after each step, and calls none of the
// program's functions.
import ./model {
  Model, amended_tickets_for, amendments_to, final_reading, latest_assay_of, replay_everything,
  tickets_for,
}
import ./ore { Ore }
import ./records { Movement, Record, Stamp }
import ./scenario { Mine, Scenario, Step }

// The timeline leaves out the lines that count replayed records. Columns are one space apart.
pub data Output {
  timeline: List<Text>,
  piles: List<Text>,
  revised_shipments: List<Text>,
  amended_tickets: List<Text>,   // This is empty if the table is left out.
  oversized_assays: List<Text>,  // So is this.
  short_removals: List<Text>,
  balance: List<Text>,
}

// A ticket's cargo, and its figures as they're printed, with any shortfall.
data Estimate { ore: Ore, text: Text }

// Every figure that each ticket has had, from its first estimate on.
type Estimates = Map<Stamp, List<Estimate>>

// All of the scenario's steps have to be weighings or amendments.
pub fn on_a_calm_network(scenario: Scenario) -> Output {
  mine = scenario.mine
  steps = scenario.steps.sorted_by(step => step.time)
  var estimates = Estimates(), timeline = List<Text>()
  for index, step in steps {
    if step.action is :amend(amended, change) {
      target = "{mine.stations[amended.station]}#{amended.number}"
      said = match change {
        :rewrite(:void) => "voids {target}"
        :rewrite(movement) => "corrects {target} to {as_keyed(mine, movement)}"
        :assay(phosphate) => "assays {target} at {phosphate}"
      }

      timeline.push("{clock(step.time)} [{mine.stations[step.station]}] {said}")
    }

    model = replay_everything(amended_tickets_for(steps[..=index]), mine.piles.size)
    var revisions = List<(Int, Text)>()
    for at, record in model.records {
      station = record.stamp.station
      now = Estimate { ore: model.cargoes[at], text: cargo(record, model.cargoes[at]) }
      start = "{clock(step.time)} [{mine.stations[station]}]"
      edit figures = estimates.get_or_insert(record.stamp, [])
      if figures.last() is some(was) {
        if was == now { continue }

        // The station that took the step is the first to know, and then the others hear in order.
        turn = if station == step.station { -1 } else { station }
        revisions.push((turn, "{start} {revision(mine, record, was, now)}"))
      } else {
        timeline.push("{start} {name(mine, record)} {words(mine, record)}: {now.text}")
      }

      figures.push(now)
    }

    timeline.extend(revisions.sorted_by(((turn, _)) => turn).map(((_, line)) => line))
  }

  final = replay_everything(amended_tickets_for(steps), mine.piles.size)
  piles = List.filled_by(mine.piles.size, pile => total(mine.piles[pile], [final.piles[pile]]))
  Output {
    timeline,
    piles: section("Piles", "pile rock kg phosphate kg grade", piles),
    revised_shipments: revised_shipments(mine, final, tickets_for(steps), estimates),
    amended_tickets: amended_tickets(mine, steps),
    oversized_assays: oversized_assays(mine, final, steps),
    short_removals: short_removals(mine, final),
    balance: balance(final),
  }
}

fn clock(time: Int) -> Text {
  [time / 3600, time % 3600 / 60, time % 60].map(part => part.zero_pad(2)).join(":")
}

fn name(mine: Mine, record: Record) -> Text {
  "{mine.stations[record.stamp.station]}#{record.stamp.number}"
}

fn words(mine: Mine, record: Record) -> Text {
  match record.movement {
    :load(to, _) => "load onto {mine.piles[to]}"
    :transfer(from, to, _) => "transfer from {mine.piles[from]} to {mine.piles[to]}"
    :ship(from, _) => "shipment from {mine.piles[from]}"
    :void => "void"
  }
}

fn as_keyed(mine: Mine, movement: Movement) -> Text {
  match movement {
    :load(to, ore) => "load {mine.piles[to]} {ore.rock} {ore.phosphate}"
    :transfer(from, to, rock) => "transfer {mine.piles[from]} {mine.piles[to]} {rock}"
    :ship(from, rock) => "ship {mine.piles[from]} {rock}"
    :void => "void"
  }
}

fn grade(ore: Ore) -> Text {
  if ore.rock == 0 { return "n/a" }
  hundredths = (20_000 * ore.phosphate + ore.rock) / (2 * ore.rock)
  "{hundredths / 100}.{hundredths / 10 % 10}{hundredths % 10}%"
}

fn cargo(record: Record, ore: Ore) -> Text {
  if record.movement == :void { return "void" }
  var text: Text = if ore.rock == 0 {
    "nothing"
  } else {
    "{ore.rock.with_commas()} kg at {grade(ore)}"
  }

  if record.movement is :transfer(_, _, wanted) | :ship(_, wanted) and wanted > ore.rock {
    text.add(" (SHORT by {(wanted - ore.rock).with_commas()} kg)")
  }

  text
}

fn revision(mine: Mine, record: Record, was: Estimate, now: Estimate) -> Text {
  change = if now.ore.phosphate < was.ore.phosphate {
    "-{(was.ore.phosphate - now.ore.phosphate).with_commas()}"
  } else {
    "+{(now.ore.phosphate - was.ore.phosphate).with_commas()}"
  }

  "revises {name(mine, record)} from {was.text} to {now.text}, {change} kg phosphate"
}

fn section(title: Str, headings: Str, rows: [Text]) -> List<Text> {
  if rows.is_empty() { return ["{title}: none"] }
  top: List<Text> = [title, headings]
  top + rows
}

fn ticket(mine: Mine, record: Record) -> Text {
  "{name(mine, record)} {clock(record.stamp.time)} {words(mine, record)}"
}

fn cells(ore: Ore) -> List<Text> {
  [ore.rock.with_commas(), ore.phosphate.with_commas(), grade(ore)]
}

fn revised_shipments(
  mine: Mine,
  model: Model,
  first_keyed: [Record],
  estimates: Estimates,
) -> List<Text> {
  var rows = List<Text>()
  for record in model.records {
    figures = estimates[record.stamp]
    is_shipment =
      first_keyed.any(keyed => keyed.stamp == record.stamp and keyed.movement is :ship(_, _))
    if is_shipment and figures is [first, .., final] {
      (was, now) = (cells(first.ore), cells(final.ore))
      changes = List.filled_by(3, at => [was[at], now[at]].join(" -> "))
      shown = List.filled_by(3, at => if was[at] == now[at] { now[at] } else { changes[at] })
      rows.push("{ticket(mine, record)} {shown.join(" ")} {figures.size - 1}")
    }
  }

  section("Revised shipments", "ticket weighed movement rock kg phosphate kg grade revisions", rows)
}

fn amended_tickets(mine: Mine, steps: [Step]) -> List<Text> {
  var rows = List<Text>()
  for record in replay_everything(tickets_for(steps), mine.piles.size).records {
    amendments = amendments_to(record, steps)
    if amendments.is_empty() { continue }
    now = final_reading(record, steps)
    readings = "{as_keyed(mine, record.movement)} {as_keyed(mine, now)}"
    rows.push("{name(mine, record)} {clock(record.stamp.time)} {readings} {amendments.size}")
  }

  if rows.is_empty() { return [] }
  section("Amended tickets", "ticket weighed first keyed now amendments", rows)
}

fn oversized_assays(mine: Mine, model: Model, steps: [Step]) -> List<Text> {
  var rows = List<Text>()
  for record in model.records {
    assay = latest_assay_of(record, steps) else continue
    if record.movement is :load(_, ore) and ore.phosphate != assay {
      rows.push("{ticket(mine, record)} {ore.rock.with_commas()} {assay.with_commas()}")
    }
  }

  if rows.is_empty() { return [] }
  title = "Assays larger than their load, and not counted"
  section(title, "ticket weighed movement rock kg assay kg", rows)
}

fn short_removals(mine: Mine, model: Model) -> List<Text> {
  var rows = List<Text>()
  for at, record in model.records {
    short = model.shortfalls[at]
    weight = model.cargoes[at].rock + short
    if short > 0 {
      rows.push("{ticket(mine, record)} {weight.with_commas()} {short.with_commas()}")
    }
  }

  headings = "ticket weighed movement on the scale kg short by kg"
  section("Removals still larger than their pile", headings, rows)
}

fn total(label: Str, ores: [Ore]) -> Text {
  sum = Ore { rock: ores.sum(ore => ore.rock), phosphate: ores.sum(ore => ore.phosphate) }
  "{label} {cells(sum).join(" ")}"
}

fn balance(model: Model) -> List<Text> {
  var loads = List<Ore>(), shipments = List<Ore>()
  for at, record in model.records {
    if record.movement is :load(_, ore) { loads.push(ore) }
    if record.movement is :ship(_, _) { shipments.push(model.cargoes[at]) }
  }

  rows = [total("loaded", loads), total("shipped", shipments), total("in piles", model.piles)]
  section("Balance", "ore rock kg phosphate kg grade", rows)
}
