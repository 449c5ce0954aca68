// These tests run the real main on a simulated machine. After the helpers come whole runs, late
// records, amendments, generated scenarios, and then refusals and other exit codes.
import system { FakeLog }
import server/scenarios { CommandResult, run_command, start_command }
import ./helpers { AmendmentSketch, Sketch, Small, small_mine, with_amendments }
import ./model_output
import ./scenario { Step }

const examples = embed "../examples/"
const corner_cases = embed "../test/cases/"

fn kept_file(name: Str) -> Text {
  (_, bytes) = examples.first_where(file => file.0 == name)
    else corner_cases.first_where(file => file.0 == name)
    else panic("there's no such file")
  bytes.utf8_lossy()
}

fn kept_outcome(name: Str) -> CommandResult { CommandResult { stdout: kept_file("{name}.out") } }

// The machine has late-load.txt as the file `example`.
fn on_machine(scene: fn()) {
  scenarios.run(main, autostart: false, files: [("example", kept_file("late-load.txt"))], scene)
}

fn stockpile(arguments: Str, input: [u8] = []) -> CommandResult {
  var outcome: CommandResult? = none
  on_machine(() => { outcome = run_command(arguments, input) })
  outcome else panic("the command has run")
}

fn run_scenario(input: [u8], options: Str = "") -> CommandResult {
  stockpile("run - {options}", input)
}

// On this network, each weighing reaches every station before the next one is made.
const calm = "--loss 0 --repeats 0 --delay 0"

// Leaves out the spaces that line up the columns.
fn lines_of(output: Str) -> List<Text> { output.lines().map(line => line.words().list().join(" ")) }

// The timeline and each part of the summary, which have blank lines between them.
fn sections_of(output: Str) -> List<List<Text>> {
  lines_of(output).split_where(line => line.is_empty()).map(lines => copy lines)
}

fn section(output: Str, title: Str) -> List<Text> {
  sections_of(output).first_where(lines => lines is [first, ..] and first.starts_with(title))
    else panic("there's no such section")
}

fn refusal(message: Str) -> CommandResult {
  CommandResult { exit_code: 2, stderr: "stockpile: {message}\n" }
}

// --- Whole runs, whose output is kept in a file ---

test "the README's first example prints what's kept beside it" with scenarios {
  expect run_scenario(kept_file("forgotten-load.txt")) == kept_outcome("forgotten-load")
}

test "the example prints what's kept beside it, from a file or from standard input" with scenarios {
  expect stockpile("run example") == kept_outcome("late-load")
  expect run_scenario(kept_file("late-load.txt")) == kept_outcome("late-load")
}

test "--quiet prints just the summary" with scenarios {
  outcome = stockpile("run example -q")
  (_, after_timeline) = kept_file("late-load.out").cut_text("\n\n")
  expect outcome.stdout == after_timeline
}

test "the examples with amendments print what's kept beside them" with scenarios {
  name = each(
    "correction",
    "voids",
    "competing",
    "on-paper",
    "assay",
    "assay-corrected",
    "assay-void",
    "assay-on-paper",
    "assay-heaviest",
    "backdated-on-paper",
    "assay-oversized",
    "renumbered",
  )
  expect run_scenario(kept_file("{name}.txt"), calm) == kept_outcome(name)
}

test "the corner cases print what's kept beside them" with scenarios {
  (name, options) = each(
    ("half-kilogram", "--quiet"),
    ("night-shift", ""),
    ("idle-steps", ""),
    ("other-pile-spared", "--checkpoint-every 2"),
    ("moved-shipment", ""),
    ("room-for-assay", ""),
  )
  expect run_scenario(kept_file("{name}.txt"), "{calm} {options}") == kept_outcome(name)
}

test "a seed keeps giving the same random run" with scenarios {
  command = "random --seed 7 --piles 2 --weighings 12 --amendments 4"
  expect stockpile("{command} --loss 30 --repeats 50 --delay 600") == kept_outcome("random-seed-7")
}

test "a carriage return ends a line, and its comment" with scenarios {
  (name, input) = each(
    (
      "lab-sheet",
      "stations pit lab\npiles north\n06:00 pit load north 40000 8000\n# lab sheet\r09:00 lab assay pit#1 14000\n",
    ),
    (
      "two-loads",
      "stations pit port\rpiles north\r\r06:00 pit load north 40000 8000 # first\r07:00 pit load north 40000 16000\r08:00 port ship north 20000\r",
    ),
    (
      "keyed-twice",
      "stations pit lab\r\npiles north # one pile\r06:00 pit load north 40000 8000\n07:00 pit load north 10000 1000\r\n08:00 pit ship north 20000\r09:00 lab void pit#2# keyed twice\r10:00 lab assay pit#1 12000\r\n",
    ),
  )
  expected = kept_outcome(name)
  expect run_scenario(kept_file("{name}.txt"), calm) == expected
  expect run_scenario(input, calm) == expected
}

// --- Late records, crashes and extreme weights ---

test "a shipment is reported when only its grade changes, down as well as up" with scenarios {
  input = """
    stations pit port
    piles north
    06:00 pit load north 100000 30000
    08:00 port ship north 40000
    09:00 pit load north 100000 10000 weighed 07:00
    09:10 pit load north 100000 35000 weighed 07:00
    """
  lines = lines_of(run_scenario(input, calm).stdout)
  expect lines.filter(line => line.contains("port#1")) == [
    "08:00:00 [port] port#1 shipment from north: 40,000 kg at 30.00%",
    "09:00:00 [port] revises port#1 from 40,000 kg at 30.00% to 40,000 kg at 20.00%, -4,000 kg phosphate",
    "09:10:00 [port] revises port#1 from 40,000 kg at 20.00% to 40,000 kg at 25.00%, +2,000 kg phosphate",
    "port#1 08:00:00 shipment from north 40,000 12,000 -> 10,000 30.00% -> 25.00% 2",
  ]
}

test "revisions too small to show in the grade are reported, even if they cancel out"
    with scenarios {
  input = """
    stations port
    piles north
    06:00 port load north 100000 30000
    08:00 port ship north 100000
    09:00 port load north 10 2 weighed 07:00
    09:10 port load north 10 4 weighed 07:00
    """
  lines = lines_of(run_scenario(input).stdout)
  expect lines.filter(line => line.contains("port#2"))[1..] == [
    "09:00:00 [port] revises port#2 from 100,000 kg at 30.00% to 100,000 kg at 30.00%, -1 kg phosphate",
    "09:10:00 [port] revises port#2 from 100,000 kg at 30.00% to 100,000 kg at 30.00%, +1 kg phosphate",
    "port#2 08:00:00 shipment from north 100,000 30,000 30.00% 2",
  ]
}

test "--checkpoint-every sets how far back a late record goes, also after a crash" with scenarios {
  (interval, replayed) = each((1, 1), (4, 2), (7, 3), (10, 10))
  loads = List.filled_by(10, hour => "{hour}:00 pit load north 100 30\n").join("")
  late = "10:00 pit crash\n11:00 pit load north 100 10 weighed 08:30"
  input = "stations pit\npiles north\n{loads}{late}"
  expect run_scenario(input, "--checkpoint-every {interval}").stdout
    .contains("rewinds north and replays {replayed} of 10 records")
}

test "a station that's down shows nothing, and a step that changes nothing is passed over"
    with scenarios {
  input = """
    stations pit
    piles north
    08:00 pit reconnect
    08:01 pit restart
    08:02 pit disconnect
    08:03 pit disconnect
    08:04 pit crash
    08:05 pit crash
    08:06 pit show
    """
  expect run_scenario(input).stdout.split_text("\n\n")[0].lines() == [
    "08:02:00 [pit] is disconnected",
    "08:04:00 [pit] crashes",
    "08:06:00 [pit] is down, and has nothing to show",
    "08:06:00 [pit] is reconnected",
    "08:06:00 [pit] restarts from its snapshot, and replays 0 of 0 records",
  ]
}

test "the heaviest weights are moved and printed exactly" with scenarios {
  input = """
    stations a b
    piles x y
    02:00 b transfer x y 9223372036854775806
    03:00 b ship y 9223372036854775807
    04:00 a load x 9223372036854775807 9223372036854775806 weighed 01:00
    """
  outcome = run_scenario(input)
  expect outcome.exit_code == 0
  expect outcome.stdout.contains("(SHORT by 1 kg), +9,223,372,036,854,775,805 kg phosphate")
}

// --- Amendments ---

test "an amendment that's waiting or changes nothing rewinds nothing, nor does a ticket that arrives void"
    with scenarios {
  input = """
    stations pit lab
    piles north
    06:00 pit disconnect
    06:10 pit load north 100 30
    06:20 lab ship north 0
    06:30 lab void pit#1
    06:40 lab correct lab#1 ship north 0
    06:50 lab void lab#1
    07:00 lab void lab#1
    """
  lines = lines_of(run_scenario(input, calm).stdout)
  expect lines.filter(line => line.contains("[lab]"))[1..] == [
    "06:30:00 [lab] voids pit#1",
    "06:40:00 [lab] corrects lab#1 to ship north 0",
    "06:50:00 [lab] voids lab#1",
    "06:50:00 [lab] gets 1 late record, rewinds north and replays 0 of 1 record",
    "06:50:00 [lab] revises lab#1 from nothing to void, +0 kg phosphate",
    "07:00:00 [lab] voids lab#1",
    "07:01:00 [lab] gets 1 late record, rewinds nothing and replays 0 of 1 record",
  ]
}

test "an amendment on paper ranks by its step's time, and not by the restart's" with scenarios {
  input = """
    stations pit lab
    piles north
    06:00 pit load north 100 30
    06:10 lab crash
    06:20 lab void pit#1
    06:30 pit correct pit#1 load north 100 40
    07:00 lab restart
    """
  lines = lines_of(run_scenario(input, calm).stdout)
  expect lines.has("06:20:00 [lab] is down, so a void of pit#1 waits on paper")
  expect lines.has("pit#1 06:00:00 load north 100 30 load north 100 40 2")
}

test "an assay that ends up larger than its load doesn't count, and is listed" with scenarios {
  input = """
    stations pit
    piles north
    06:00 pit load north 40000 8000
    06:10 pit load north 40000 8000
    07:00 pit ship north 10000
    08:00 pit assay pit#1 40001
    09:00 pit assay pit#2 14000
    10:00 pit correct pit#2 load north 4000 800
    """
  outcome = run_scenario(input)
  expect outcome.exit_code == 0
  expect lines_of(outcome.stdout).filter(line => line.contains("revises pit#3")) == [
    "09:00:00 [pit] revises pit#3 from 10,000 kg at 20.00% to 10,000 kg at 27.50%, +750 kg phosphate",
    "10:00:00 [pit] revises pit#3 from 10,000 kg at 27.50% to 10,000 kg at 20.00%, -750 kg phosphate",
  ]
  expect section(outcome.stdout, "Assays larger") == [
    "Assays larger than their load, and not counted",
    "ticket weighed movement rock kg assay kg",
    "pit#1 06:00:00 load onto north 40,000 40,001",
    "pit#2 06:10:00 load onto north 4,000 14,000",
  ]
}

test "an assay counts at a station once the correction that makes room for it arrives"
    with scenarios {
  input = """
    stations pit lab
    piles north
    06:00 pit load north 4000 800
    07:00 lab disconnect
    08:00 pit correct pit#1 load north 40000 8000
    09:00 lab assay pit#1 14000
    09:10 lab show
    10:00 lab reconnect
    10:10 lab show
    """
  outcome = run_scenario(input, calm)
  expect outcome.exit_code == 0
  expect lines_of(outcome.stdout).filter(line => line.contains("sees")) == [
    "09:10:00 [lab] sees 4,000 kg at 20.00% in north",
    "10:10:00 [lab] sees 40,000 kg at 35.00% in north",
  ]
  expect not outcome.stdout.contains("Assays larger")
}

// --- Generated scenarios ---

type Weighings = List<(Sketch, Small)> where it.size <= 40
type Amendments = List<AmendmentSketch> where it.size <= 20

// A scenario file can't have a transfer from a pile to itself.
fn can_be_written(step: Step) -> Bool {
  not (step.action is :weigh(_, :transfer(from, to, _))
      | :amend(_, :rewrite(:transfer(from, to, _)))
    and from == to)
}

test "every estimate, revision and table of ore is printed as the model says" (
  weighings: Weighings,
  amendments: Amendments,
) with scenarios {
  var steps = weighings.map(((sketch, wait)) => sketch.step(wait)).filter(can_be_written)
  if each(false, true) {
    steps = with_amendments(steps, amendments).filter(can_be_written)
  }

  scenario = Scenario { mine: small_mine, steps }
  expected = model_output.on_a_calm_network(scenario)
  outcome = run_scenario(scenario.lines().join("\n"), calm)
  expect outcome.exit_code == 0
  sections = sections_of(outcome.stdout)
  (printed_timeline, printed_summary) = (sections[0], sections[1..])
  expect printed_timeline.filter(line => not line.contains("late record")) == expected.timeline

  // The model only knows about ore, so of the other sections this checks just the place.
  expect printed_summary
    == [
      expected.piles,
      expected.revised_shipments,
      expected.amended_tickets,
      expected.oversized_assays,
      expected.short_removals,
      section(outcome.stdout, "History replayed"),
      section(outcome.stdout, "Messages"),
      expected.balance,
      section(outcome.stdout, "Every station matches"),
    ].filter(lines => not lines.is_empty())
}

test "a random run passes its audit, and its printed scenario repeats it" (seed: Int)
    with scenarios {
  command = "random --weighings 40 --seed {seed}{each("", " --amendments 15")}"
  direct = stockpile(command)
  expect direct.stdout.contains("Amended tickets") == command.contains("--amendments")
  scenario = stockpile("{command} --print-scenario").stdout
  expect direct.exit_code == 0
  expect direct.stdout.ends_with("Every station matches a replay of 40 records from the start.\n")
  expect run_scenario(scenario, "--seed {seed}") == direct
}

test "a damaged scenario is refused or else runs to its end" (position: u16, new_byte: u8?)
    with scenarios {
  var input = kept_file(each("late-load.txt", "competing.txt", "assay-corrected.txt")).into_bytes()
  index = Int(position) % input.size
  if new_byte is some(byte) { input[index] = byte } else { input.truncate(index) }
  outcome = run_scenario(input)
  expect outcome.exit_code == if outcome.stderr.is_empty() { 0 } else { 2 }
}

// --- Refusals and other exit codes ---

test "input that can't be used exits with 2, and says why" with scenarios {
  expect stockpile("run x") == refusal("\"x\": no such file or folder")
  expect run_scenario([0xff]) == refusal("the scenario isn't UTF-8")
  expect run_scenario("stations a\npiles b\n08:00 a ship c 1")
    == refusal("line 3: that pile isn't on the `piles` line")
  for option in ["--loss 100", "--repeats 101", "--delay -1", "--checkpoint-every 0"] {
    expect stockpile("run example {option}").exit_code == 2
  }
}

test "random refuses amendments if there are no weighings" with scenarios {
  expect stockpile("random --weighings 0 --amendments 0").exit_code == 0
  outcome = stockpile("random --weighings 0 --amendments 1")
  expect (outcome.exit_code, outcome.stdout) == (2, "")
  expect outcome.stderr.contains("--amendments needs at least one weighing")
}

test "a refusal counts the lines that carriage returns end" with scenarios {
  mixed = "stations pit\r\npiles north\r# day shift\n\r06:00 pit load north 40000 8000\r\r\n07:00 pit ship south 1000\n"
  split_step = "stations pit\npiles north\n06:00 pit load north\r40000 8000\n"
  expect run_scenario(mixed) == refusal("line 7: that pile isn't on the `piles` line")
  expect run_scenario(split_step) == refusal("line 3: {parser.Problem.bad_action.message}")
}

test "a bad correction, void or assay exits with 2, and gives its line" with scenarios {
  start = "stations pit lab port\npiles north south blend\n06:00 pit load north 40000 8000\n"
  (steps, message) = each(
    ("05:00 pit void pit#1\n", "line 4: no earlier step issues that ticket"),
    ("05:00 lab assay pit#1 9000\n", "line 4: no earlier step issues that ticket"),
    (
      "06:30 pit void pit#1\n07:00 pit correct pit#1 ship north 1000\n",
      "line 5: a correction can't change a ticket's kind",
    ),
    (
      "07:00 port ship north 10000\n08:00 lab assay port#1 2000\n",
      "line 5: only a load can be assayed",
    ),
    (
      "06:30 pit correct pit#1 load south 1000 200\n07:00 pit correct pit#1 load north 1000 200 weighed 05:00\n",
      "line 5: an amendment can't have a `weighed` time",
    ),
    (
      "07:00 lab assay pit#1 9000\n08:00 lab assay pit#1 9500 weighed 06:00\n",
      "line 5: an amendment can't have a `weighed` time",
    ),
    (
      "06:10 pit load north 9223372036854735806 0\n06:30 pit correct pit#2 load north 1 0\n07:00 pit correct pit#2 load north 1 1\n",
      "line 6: the loads add up to more than 2^63 - 1 kg",
    ),
    ("07:00 lab assay pit#1 9000.5\n", "line 4: expected whole kilograms, from 0 to 2^63 - 1"),
  )
  expect run_scenario("{start}{steps}") == refusal(message)
}

test "a mistake on a later line is reported before an unknown ticket" with scenarios {
  input = "stations pit\npiles north\n06:00 pit void pit#1\n07:00 pit transfer north north 1000\n"
  expect run_scenario(input) == refusal("line 4: a transfer needs two different piles")
}

// No scenario should make a station differ, so this audits a simulation that hasn't been run.
test "stations that differ from a full replay are named, and the exit code is 1"
    with Log = FakeLog() {
  scenario = parser.parse("stations pit port\npiles north\n08:00 pit load north 100 30")
  settings =
    Options { quiet: true, command: :random(RandomOptions { print_scenario: false }) }.settings()
  expect report_audit(scenario, Simulation(scenario, settings)) == 1
  expect Log.lines == ["stockpile: these stations differ from a full replay: pit, port"]
  expect Console.print never called
}

test "a reader that goes away ends the tool with 141" with scenarios {
  on_machine(() => {
    process = start_command("run example")
    process.close_output()
    expect process.wait_for_exit(1m) == 141
  })
}
