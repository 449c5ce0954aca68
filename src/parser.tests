const header = "stations pit port\npiles north weighed\n"

test "every kind of line is read" {
  text = """
    # A comment, and then a blank line.

    8:00 pit load north 1000 300  # Another comment.
    08:00:05 pit transfer north weighed 400
    25:10 port ship north 7 weighed 24:00
    00:00 port crash
    """
  expect parse(header + text) == Scenario {
    mine: Mine { stations: ["pit", "port"], piles: ["north", "weighed"] },
    steps: [
      Step {
        time: 28_800,
        station: 0,
        action: :weigh(28_800, :load(0, Ore { rock: 1000, phosphate: 300 })),
      },
      Step { time: 28_805, station: 0, action: :weigh(28_805, :transfer(0, 1, 400)) },
      Step { time: 90_600, station: 1, action: :weigh(86_400, :ship(0, 7)) },
      Step { time: 0, station: 1, action: :control(:crash) },
    ],
  }
}

test "a file from Windows is read" {
  expect parse("\u{feff}stations a\r\npiles b\r\n").mine == Mine { stations: ["a"], piles: ["b"] }
}

test "a file that was given a byte order mark twice is read" {
  expect parse("\u{feff}\u{feff}" + header) == parse(header)
}

test "the stations and the piles come first" {
  expect parse("") fails InvalidLine { line_number: 1, problem: :no_stations }
  expect parse("stations\n") fails InvalidLine { line_number: 1, problem: :no_stations }
  expect parse("stations a\n") fails InvalidLine { line_number: 2, problem: :no_piles }
  expect parse("stations a\n08:00 a show") fails InvalidLine { line_number: 2, problem: :no_piles }
  expect parse("stations a a") fails InvalidLine { line_number: 1, problem: :repeated_name }
  expect parse("stations a\u{1b}") fails InvalidLine { line_number: 1, problem: :unprintable_name }
}

fn problem_with(lines: Str) -> Problem? {
  _ = parse(header + lines) catch e { return e.problem }
  none
}

test "a step that makes no sense is refused" {
  expect problem_with("08:00 pit") == :bad_step
  expect problem_with(
    "{each("8", "8:5", "08:60", "-1:00", "1:00:00:00", "1:00:", "4294967296:00")} pit show"
  ) == :bad_time
  expect problem_with("08:00 mill show") == :unknown_station
  expect problem_with("08:00 pit {each("dance", "show all", "ship north", "crash weighed 07:00")}")
    == :bad_action
  expect problem_with("08:00 pit ship south 1") == :unknown_pile
  expect problem_with("08:00 pit ship north {each("-1", "1.5", "9223372036854775808")}")
    == :bad_weight
  expect problem_with("08:00 pit load north 10 11") == :too_rich
  expect problem_with("08:00 pit transfer north north 1") == :same_pile
  expect problem_with("08:00 pit ship north 1 weighed 08:00:01") == :weighed_later
  expect problem_with("08:00 pit ship north 1 weighed 07:60") == :bad_time
}

test "a ticket may be keyed in as it's weighed" {
  expect parse(header + "08:00 pit ship north 1 weighed 08:00")
    == parse(header + "08:00 pit ship north 1")
}

test "the loads may add up to the largest number, and no more" {
  largest = "08:00 pit load north 9223372036854775807 0\n"
  expect problem_with(largest) is none
  expect problem_with(largest + "09:00 pit load weighed 1 0") == :too_much_rock
}

// These issue pit#1, pit#2 and port#1.
const tickets = """
  06:00 pit load north 10 1
  06:00 pit transfer north weighed 5
  07:00 port ship north 5 weighed 05:00

  """

fn action_of(line: Str) -> Action { parse(header + tickets + line).steps[3].action }

test "only the # in an amendment's ticket starts no comment" {
  comment = each("", "# c", " # see pit#2", "\t#")
  ticket = TicketName { station: 1, number: 1 }
  expect action_of("08:00 pit void\tport#1{comment}") == :amend(ticket, :rewrite(:void))
  expect action_of("08:00 pit correct port#1 ship weighed 7{comment}")
    == :amend(ticket, :rewrite(:ship(1, 7)))
  expect action_of("08:00 port assay pit#1 7{comment}")
    == :amend(TicketName { station: 0, number: 1 }, :assay(7))
  expect action_of("08:00 pit ship north 7#1") == :weigh(28_800, :ship(0, 7))
  expect parse("stations a void b#1\npiles c correct d#1").mine
    == Mine { stations: ["a", "void", "b"], piles: ["c", "correct", "d"] }
}

test "an amendment that makes no sense is refused" {
  (action, problem) = each(
    ("void", Problem.bad_action),
    ("void #1", Problem.bad_action),
    ("void pit#1 now", Problem.bad_action),
    ("correct pit#1", Problem.bad_action),
    ("correct pit#1 void", Problem.bad_action),
    ("void pit #1", Problem.bad_ticket),
    ("void pit#", Problem.bad_ticket),
    ("void pit#-1", Problem.bad_ticket),
    ("void mill#1", Problem.unknown_station),
    ("void pit#0", Problem.unknown_ticket),
    ("void pit#3", Problem.unknown_ticket),
    ("void pit#9223372036854775807", Problem.unknown_ticket),
    ("correct pit#1 ship north 1", Problem.changed_kind),
    ("correct pit#2 load north 1 1", Problem.changed_kind),
    ("correct port#1 transfer north weighed 1", Problem.changed_kind),
    ("void pit#1 weighed 06:00", Problem.amended_time),
    ("correct pit#1 load north 1 1 weighed 08:00", Problem.amended_time),
    ("correct pit#1 load south 1 1", Problem.unknown_pile),
    ("correct pit#1 load north 1 2", Problem.too_rich),
    ("correct pit#1 load north 9223372036854775798 0", Problem.too_much_rock),
    ("correct pit#2 transfer north north 1", Problem.same_pile),
    ("correct port#1 ship north -1", Problem.bad_weight),
  )
  expect problem_with(tickets + "08:00 pit {action}") == problem
}

test "an amendment comes after its ticket's step, by time and then as listed" {
  expect problem_with("07:00:01 pit void port#1\n" + tickets) is none
  expect problem_with(tickets + "07:00 pit void port#1") is none
  expect problem_with(tickets + "06:59 pit void port#1") == :unknown_ticket
  expect parse(header + "\n07:00 pit void port#1\n" + tickets) fails InvalidLine {
    line_number: 4,
    problem: :unknown_ticket,
  }
}

test "an assay that makes no sense is refused" {
  (action, problem) = each(
    ("assay pit#1", Problem.bad_action),
    ("assay pit#1 1 1", Problem.bad_action),
    ("assay pit 1", Problem.bad_ticket),
    ("assay pit#3 1", Problem.unknown_ticket),
    ("assay pit#2 1", Problem.not_a_load),
    ("assay port#1 1", Problem.not_a_load),
    ("assay pit#1 1 weighed 06:00", Problem.amended_time),
    ("assay pit#1 -1", Problem.bad_weight),
    ("assay pit#1 1.5", Problem.bad_weight),
    ("assay pit#1 35%", Problem.bad_weight),
    ("assay pit#1 9223372036854775808", Problem.bad_weight),
  )
  expect problem_with(tickets + "08:00 pit {action}") == problem
}

test "an assay may be of a void load, and adds nothing to the limit on the loads" {
  expect problem_with(tickets + "08:00 pit void pit#1\n09:00 pit assay pit#1 9223372036854775807")
    is none
}

table Ending | text: Str {
  lf         | "\n"
  cr         | "\r"
  cr_lf      | "\r\n"
}

// Other programs end a line at each of the characters in `other_breaks`.
table Line     | text: Str                    | is_step: Bool            | problem: Problem? {
  empty        | ""                           | false                    | none
  spaces       | " \t"                        | false                    | none
  comment      | "# note"                     | false                    | none
  other_breaks | "#\u{b}a\u{c}b\u{1e}c\u{85}d\u{2028}e\u{2029}f" | false | none
  step         | "08:00 pit\u{c}show"         | true                     | none
  remarked     | "08:00 pit void pit#1# note" | true                     | none
  half_step    | "08:00 pit"                  | false                    | :bad_step
  no_ticket    | "08:00 pit void pit#2"       | false                    | :unknown_ticket
}

fn file_of(lines: [(Str, Ending)], is_last_ended: Bool) -> Text {
  var text = ""
  for at, (line, ending) in lines {
    text.add(line)

    // A CR and then an LF would be one ending, so this keeps them apart.
    if ending is :lf and text.ends_with("\r") { text.add(" ") }
    if is_last_ended or at < lines.size - 1 { text.add(ending.text) }
  }

  text
}

test "whatever the endings, each line is read once, and a refusal gives its number" (
  first_ending: Ending,
  lines: List<(Line, Ending)>,
) {
  start = ["stations pit", "piles north", "07:00 pit ship north 1"]
  rest = if each(false, true) { lines } else { lines.filter(((line, _)) => line.problem is none) }
  text = file_of(
    start.map(line => (line, first_ending)) + rest.map(((line, ending)) => (line.text, ending)),
    is_last_ended: each(true, false),
  )

  // Tickets are checked once every line has been read.
  for problem in [Problem.bad_step, :unknown_ticket] {
    at = rest.find_where(((line, _)) => line.problem == problem) else continue
    expect parse(text) fails InvalidLine { line_number: start.size + at + 1, problem }
    return
  }

  expect parse(text).steps.size == 1 + rest.count(((line, _)) => line.is_step)
  expect parse(text) == parse((start + rest.map(((line, _)) => line.text)).join("\n"))
}

test "whatever the endings, a missing `piles` line is expected just after the last" {
  (first, second) = (each(Ending.all), each(Ending.all))
  text =
    file_of([("stations a", first), ("", second), ("#", first)], is_last_ended: each(true, false))
  expect parse(text) fails InvalidLine { line_number: 4, problem: :no_piles }
}
