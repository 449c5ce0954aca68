// Reads a scenario file. README.md describes the format.
import ./ore { Kilograms, Ore }
import ./records { Movement, Pile, TicketName, Time }
import ./scenario { Action, Control, Mine, Scenario, Step }

pub table Problem  | message: Str {
  no_stations      | "expected `stations NAME...`"
  no_piles         | "expected `piles NAME...`"
  repeated_name    | "a name is listed twice"
  unprintable_name | "a name has a control character in it"
  bad_step         | "expected a time, a station and an action"
  bad_time         | "expected a time such as 08:30 or 08:30:15"
  unknown_station  | "that station isn't on the `stations` line"
  unknown_pile     | "that pile isn't on the `piles` line"
  bad_action       | "expected `load PILE KG PHOSPHATE_KG`, `transfer FROM TO KG`, `ship PILE KG`, `correct TICKET ...`, `void TICKET`, `assay TICKET PHOSPHATE_KG`, disconnect, reconnect, crash, restart or show"
  bad_weight       | "expected whole kilograms, from 0 to 2^63 - 1"
  too_rich         | "a load can't have more phosphate than rock"
  too_much_rock    | "the loads add up to more than 2^63 - 1 kg"
  same_pile        | "a transfer needs two different piles"
  weighed_later    | "a ticket can't be keyed in before it's weighed"
  bad_ticket       | "expected a ticket such as pit#3"
  unknown_ticket   | "no earlier step issues that ticket"
  changed_kind     | "a correction can't change a ticket's kind"
  not_a_load       | "only a load can be assayed"
  amended_time     | "an amendment can't have a `weighed` time"
}

pub data InvalidLine { line_number: Int, problem: Problem }

// Gives each name's number.
type Names = Map<Text, Size>

// The actions whose next word is a ticket's name.
type AmendmentWord = correct | void | assay

type StepLine { line_number: Int, step: Step }

type Parser {
  stations: Names = Map(),
  piles: Names = Map(),
  step_lines: List<StepLine> = [],
  loaded: Int = 0,
}

pub fn parse(text: Str) -> Scenario {
  parse_lines(with_line_feeds(without_byte_order_mark(text)).lines())
}

// Some Windows editors start a file with this mark, which isn't part of its first word. `Str.lines`
// drops one too, so a file that was marked twice is still read.
fn without_byte_order_mark(text: Str) -> Str { text.trim_prefix("\u{feff}") }

// Makes every line ending an LF, since `Str.lines` doesn't end a line at a bare CR.
fn with_line_feeds(text: Str) -> Text { text.replace("\r\n", "\n").replace("\r", "\n") }

fn parse_lines(lines: [Str]) -> Scenario {
  var parser = Parser {}
  for index, line in lines {
    words = without_comment(line, is_step: not parser.piles.is_empty()).words().list()
    if words.is_empty() { continue }
    parser.read_line(words, index + 1) catch problem {
      fail InvalidLine { line_number: index + 1, problem }
    }
  }

  if parser.piles.is_empty() {
    problem: Problem = if parser.stations.is_empty() { :no_stations } else { :no_piles }
    fail InvalidLine { line_number: lines.size + 1, problem }
  }

  steps = parser.step_lines.map(line => line.step)
  check_amendments(take parser.step_lines, parser.stations.size)
  mine = Mine { stations: parser.stations.keys(), piles: parser.piles.keys() }
  Scenario { mine, steps }
}

// A `#` starts a comment, unless it's the one in the name of the ticket that a step amends.
fn without_comment(line: Str, is_step: Bool) -> Str {
  (start, some(rest)) = line.cut('#') else return line
  if is_step
      and start.words().list() is [_, _, action, name]
      and AmendmentWord.from_name(action) is not none
      and start.ends_with(name) {
    return line[..start.size + 1 + rest.find_or_end('#')]
  }

  start
}

fn Parser.read_line(edit self, words: [Str], line_number: Int) {
  if @stations.is_empty() {
    if words is not ["stations", _, ..] { fail Problem.no_stations }
    @stations = parse_names(words[1..])
  } else if @piles.is_empty() {
    if words is not ["piles", _, ..] { fail Problem.no_piles }
    @piles = parse_names(words[1..])
  } else {
    step = @step(words)

    // No pile or total can exceed all that was loaded, so this keeps every sum of ore in range.
    if step.action is :weigh(_, :load(_, ore)) | :amend(_, :rewrite(:load(_, ore))) {
      @loaded = @loaded.checked_add(ore.rock) else fail Problem.too_much_rock
    }

    @step_lines.push(StepLine { line_number, step })
  }
}

// Steps may be listed in any order, so no ticket's name is known until they've all been read.
fn check_amendments(take lines: List<StepLine>, station_count: Size) {
  if not lines.any(line => line.step.action is :amend(_, _)) { return }
  var issued = List.filled(station_count, List<Movement>())
  lines.sort_by(line => line.step.time)
  for line in lines {
    StepLine { line_number, step } = line
    match step.action {
      :weigh(_, movement) => issued[step.station].push(movement)
      :amend(ticket, change) => {
        first_keyed = issued[ticket.station].get(ticket.number - 1)
          else fail InvalidLine { line_number, problem: :unknown_ticket }
        if change is :rewrite(movement) and not can_become(first_keyed, movement) {
          fail InvalidLine { line_number, problem: :changed_kind }
        }

        if change is :assay(_) and first_keyed is not :load(_, _) {
          fail InvalidLine { line_number, problem: :not_a_load }
        }
      }
      :control(_) => {}
    }
  }
}

table can_become(first_keyed: Movement, amended: Movement) -> Bool {
  _                  | :void              => true
  :load(_, _)        | :load(_, _)        => true
  :transfer(_, _, _) | :transfer(_, _, _) => true
  :ship(_, _)        | :ship(_, _)        => true
  _                  | _                  => false
}

fn parse_names(words: [Str]) -> Names {
  var names = Names()
  for number, name in words {
    if name.char_list().any(c => c.is_unsafe_to_print()) { fail Problem.unprintable_name }
    if names.has(name) { fail Problem.repeated_name }
    names[name] = number
  }

  names
}

fn Parser.step(self, words: [Str]) -> Step {
  [time_word, station_name, _, ..] = words else fail Problem.bad_step
  time = parse_time(time_word) else fail Problem.bad_time
  station = @stations.get(station_name) else fail Problem.unknown_station
  Step { time, station, action: @action(words[2..], time) }
}

fn Parser.action(self, words: [Str], now: Time) -> Action {
  if words is [word] and Control.from_name(word) is some(control) { return :control(control) }
  if AmendmentWord.from_name(words[0]) is some(word) { return @amendment(word, words[1..]) }
  time_word = weighed_time_word(words) else return :weigh(now, @movement(words))
  weighed_at = parse_time(time_word) else fail Problem.bad_time
  if weighed_at > now { fail Problem.weighed_later }
  :weigh(weighed_at, @movement(words[..words.size - 2]))
}

fn Parser.amendment(self, word: AmendmentWord, operands: [Str]) -> Action {
  if weighed_time_word(operands) is not none { fail Problem.amended_time }
  match (word, operands) {
    (:void, [ticket]) => :amend(@ticket(ticket), :rewrite(:void))
    (:correct, [ticket, ..]) => :amend(@ticket(ticket), :rewrite(@movement(operands[1..])))
    (:assay, [ticket, phosphate]) => :amend(@ticket(ticket), :assay(parse_weight(phosphate)))
    else => fail Problem.bad_action
  }
}

// Returns the last word, if the words end with `weighed TIME`.
fn weighed_time_word(words: [Str]) -> Str? {
  ["weighed", word] = words.last_items(2) else return none

  // Without a colon, the words are a pile that's called "weighed" and a weight.
  if word.has(':') { word } else { none }
}

fn Parser.movement(self, words: [Str]) -> Movement {
  match words {
    ["load", to, rock, phosphate] => :load(@pile(to), parse_ore(rock, phosphate))
    ["transfer", from, to, _] if from == to => fail Problem.same_pile
    ["transfer", from, to, rock] => :transfer(@pile(from), @pile(to), parse_weight(rock))
    ["ship", from, rock] => :ship(@pile(from), parse_weight(rock))
    else => fail Problem.bad_action
  }
}

fn Parser.ticket(self, name: Str) -> TicketName {
  (station_name, some(digits)) = name.cut('#') else fail Problem.bad_ticket
  station = @stations.get(station_name) else fail Problem.unknown_station
  number = digits.parse_digits(10) else fail Problem.bad_ticket
  TicketName { station, number: Size.of(number) else fail Problem.unknown_ticket }
}

fn Parser.pile(self, name: Str) -> Pile { @piles.get(name) else fail Problem.unknown_pile }

fn parse_weight(word: Str) -> Kilograms { word.parse_digits(10) else fail Problem.bad_weight }

fn parse_ore(rock_word: Str, phosphate_word: Str) -> Ore {
  rock = parse_weight(rock_word)
  phosphate = parse_weight(phosphate_word)
  if phosphate > rock { fail Problem.too_rich }
  Ore { rock, phosphate }
}

// The hours have to fit in 32 bits, which leaves the simulated clock plenty of room to run on.
fn parse_time(word: Str) -> Time? {
  (hours_part, rest) = word.cut(':')
  (minutes_part, seconds_part) = (try rest).cut(':')
  hours = try u32.of(try hours_part.parse_digits(10))
  minutes = try parse_sixtieths(minutes_part)
  seconds = try parse_sixtieths(seconds_part else "00")
  Int(hours) * 3600 + minutes * 60 + seconds
}

fn parse_sixtieths(digits: Str) -> Int? {
  number = try digits.parse_digits(10)
  if digits.size == 2 and number < 60 { number } else { none }
}
