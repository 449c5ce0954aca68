// What the command should print about ore, if each weighing reaches every station before the next
// one is made. It replays everything after each weighing, and calls none of the program's
// functions.
import ./model { Model, replay_everything, tickets_for }
import ./ore { Ore }
import ./records { Record, Stamp }
import ./scenario { Mine, Scenario }

// The timeline leaves out the lines that count replayed records. Columns are one space apart.
pub data Output {
  timeline: List<Text>,
  piles: List<Text>,
  revised_shipments: List<Text>,
  short_removals: List<Text>,
  balance: List<Text>,
}

// Every figure that each ticket has had, from its first estimate on.
type Estimates = Map<Stamp, List<Ore>>

// All of the scenario's steps have to be weighings.
pub fn on_a_calm_network(scenario: Scenario) -> Output {
  mine = scenario.mine
  times = scenario.steps.map(step => step.time).sorted()
  tickets = tickets_for(scenario.steps)
  var estimates = Estimates(), timeline = List<Text>()
  for index, newest in tickets {
    model = replay_everything(tickets[..=index], mine.piles.size)
    var revisions = List<(Int, Text)>()
    for at, record in model.records {
      (station, now) = (record.stamp.station, model.cargoes[at])
      start = "{clock(times[index])} [{mine.stations[station]}]"
      edit figures = estimates.get_or_insert(record.stamp, [])
      if figures.last() is some(was) {
        if was == now { continue }

        // The station that weighed is the first to know, and then the others hear in order.
        turn = if station == newest.stamp.station { -1 } else { station }
        revisions.push((turn, "{start} {revision(mine, record, was, now)}"))
      } else {
        timeline.push("{start} {name(mine, record)} {words(mine, record)}: {cargo(record, now)}")
      }

      figures.push(now)
    }

    timeline.extend(revisions.sorted_by(((turn, _)) => turn).map(((_, line)) => line))
  }

  final = replay_everything(tickets, mine.piles.size)
  piles = List.filled_by(mine.piles.size, pile => total(mine.piles[pile], [final.piles[pile]]))
  Output {
    timeline,
    piles: section("Piles", "pile rock kg phosphate kg grade", piles),
    revised_shipments: revised_shipments(mine, final, estimates),
    short_removals: short_removals(mine, final),
    balance: balance(final),
  }
}

fn clock(time: Int) -> Text {
  [time / 3600, time % 3600 / 60, time % 60].map(part => part.zero_pad(2)).join(":")
}

fn name(mine: Mine, record: Record) -> Text {
  "{mine.stations[record.stamp.station]}#{record.stamp.ticket}"
}

fn words(mine: Mine, record: Record) -> Text {
  match record.movement {
    :load(to, _) => "load onto {mine.piles[to]}"
    :transfer(from, to, _) => "transfer from {mine.piles[from]} to {mine.piles[to]}"
    :ship(from, _) => "shipment from {mine.piles[from]}"
    :void => "void"
  }
}

fn grade(ore: Ore) -> Text {
  if ore.rock == 0 { return "n/a" }
  hundredths = (20_000 * ore.phosphate + ore.rock) / (2 * ore.rock)
  "{hundredths / 100}.{hundredths / 10 % 10}{hundredths % 10}%"
}

fn cargo(record: Record, ore: Ore) -> Text {
  var text: Text = if ore.rock == 0 {
    "nothing"
  } else {
    "{ore.rock.with_commas()} kg at {grade(ore)}"
  }

  if record.movement is :transfer(_, _, wanted) | :ship(_, wanted) and wanted > ore.rock {
    text.add(" (SHORT by {(wanted - ore.rock).with_commas()} kg)")
  }

  text
}

fn revision(mine: Mine, record: Record, was: Ore, now: Ore) -> Text {
  change = if now.phosphate < was.phosphate {
    "-{(was.phosphate - now.phosphate).with_commas()}"
  } else {
    "+{(now.phosphate - was.phosphate).with_commas()}"
  }

  "revises {name(mine, record)} from {cargo(record, was)} to {cargo(record, now)}, {change} kg phosphate"
}

fn section(title: Str, headings: Str, rows: [Text]) -> List<Text> {
  if rows.is_empty() { return ["{title}: none"] }
  top: List<Text> = [title, headings]
  top + rows
}

fn ticket(mine: Mine, record: Record) -> Text {
  "{name(mine, record)} {clock(record.stamp.time)} {words(mine, record)}"
}

fn cells(ore: Ore) -> List<Text> {
  [ore.rock.with_commas(), ore.phosphate.with_commas(), grade(ore)]
}

fn revised_shipments(mine: Mine, model: Model, estimates: Estimates) -> List<Text> {
  var rows = List<Text>()
  for record in model.records {
    figures = estimates[record.stamp]
    if record.movement is :ship(_, _) and figures is [first, .., final] {
      (was, now) = (cells(first), cells(final))
      changes = List.filled_by(3, at => [was[at], now[at]].join(" -> "))
      shown = List.filled_by(3, at => if was[at] == now[at] { now[at] } else { changes[at] })
      rows.push("{ticket(mine, record)} {shown.join(" ")} {figures.size - 1}")
    }
  }

  section("Revised shipments", "ticket weighed movement rock kg phosphate kg grade revisions", rows)
}

fn short_removals(mine: Mine, model: Model) -> List<Text> {
  var rows = List<Text>()
  for at, record in model.records {
    short = model.shortfalls[at]
    weight = model.cargoes[at].rock + short
    if short > 0 {
      rows.push("{ticket(mine, record)} {weight.with_commas()} {short.with_commas()}")
    }
  }

  headings = "ticket weighed movement on the scale kg short by kg"
  section("Removals still larger than their pile", headings, rows)
}

fn total(label: Str, ores: [Ore]) -> Text {
  sum = Ore { rock: ores.sum(ore => ore.rock), phosphate: ores.sum(ore => ore.phosphate) }
  "{label} {cells(sum).join(" ")}"
}

fn balance(model: Model) -> List<Text> {
  var loads = List<Ore>(), shipments = List<Ore>()
  for at, record in model.records {
    if record.movement is :load(_, ore) { loads.push(ore) }
    if record.movement is :ship(_, _) { shipments.push(model.cargoes[at]) }
  }

  rows = [total("loaded", loads), total("shipped", shipments), total("in piles", model.piles)]
  section("Balance", "ore rock kg phosphate kg grade", rows)
}
