// The `stockpile` command. This is the only module that reads or prints anything.
import cli
import io
import system
import ./audit
import ./generator { PileCount, StationCount }
import ./history { Interval }
import ./network { Faults, LossPercent, Percent }
import ./parser
import ./scenario { Mine, Scenario }
import ./simulation { Event, Observer, Settings, Simulation }
import ./summary
import ./tally { Tally }
import ./timeline

// Simulates the weighing stations of a phosphate mine, through outages, crashes and late records.
data Options {
  seed: Int = 1,                    // the same seed gives the same run
  loss: LossPercent = 10,           // the percentage of messages that are lost
  repeats: Percent = 5,             // the percentage of messages that arrive twice
  delay: u32 = 20,                  // the most seconds that a message takes
  checkpoint_every: Interval = 16,  // the fewest records between checkpoints
  quiet: Bool,                      // print the summary without the timeline
  command: Command,
}

type Command =
  | run(file: cli.FileOrDash)  // simulate the scenario in a file, or in standard input for -
  | random(RandomOptions)      // make up a scenario and simulate it

data RandomOptions {
  stations: StationCount = 3,  // how many weighing stations there are
  piles: PileCount = 6,        // how many piles there are
  weighings: Size = 100,       // how many loads, transfers and shipments there are
  amendments: Size = 0,        // how many corrections and voids there are
  print_scenario: Bool,        // print the scenario as a file for `run`, and don't simulate it
} where amendments == 0 or weighings > 0, "--amendments needs at least one weighing"

Options is cli.Cli { quiet as "-q --quiet", command as "COMMAND" }

fn Options.settings(self) -> Settings {
  faults = Faults { loss: @loss, repeats: @repeats, max_delay: @delay }
  Settings { seed: @seed, faults, checkpoint_interval: @checkpoint_every }
}

type BadInput { message: Text }

fn read_scenario(file: cli.FileOrDash) -> Scenario {
  bytes = io.reader_or_stdin(file.path()).read_all() catch e { fail BadInput { message: "{e}" } }
  text = bytes.utf8() else fail BadInput { message: "the scenario isn't UTF-8" }
  parser.parse(text) catch e {
    fail BadInput { message: "line {e.line_number}: {e.problem.message}" }
  }
}

// Prints the timeline, and keeps the tally for the summary.
type Reporter { mine: Mine, is_quiet: Bool, tally: Tally }

Reporter is Observer {
  fn observe(edit self, event: Event) {
    @tally.note(event)
    if @is_quiet { return }
    for line in timeline.lines(@mine, event) { Console.print(line) }
  }
}

fn simulate(scenario: Scenario, options: Options) -> u8 {
  mine = scenario.mine
  var simulation = Simulation(scenario, options.settings())
  var reporter = Reporter { mine, is_quiet: options.quiet, tally: Tally(mine.stations.size) }
  with Observer = edit reporter { simulation.run() }

  node = simulation.node(0) else panic("every station is up when a simulation ends")
  if not options.quiet { Console.print("") }
  Console.print(summary.text(mine, node, reporter.tally, simulation.network.traffic))
  report_audit(scenario, simulation)
}

fn report_audit(scenario: Scenario, simulation: Simulation) -> u8 {
  mine = scenario.mine
  entries = audit.entries_of(scenario)
  records = entries.count(entry => entry is :weighing(_)).with_noun("record")
  disagreeing = audit.disagreeing_stations(mine, simulation, entries)
  if not disagreeing.is_empty() {
    names = system.unquoted_line(disagreeing.map(station => mine.stations[station]).join(", "))
    return io.report(1, "stockpile: these stations differ from a full replay: {names}")
  }

  Console.print("Every station matches a replay of {records} from the start.")
  0
}

fn main() -> u8 {
  // Every simulation is audited, and the command exits with 1 if any station differs.
  claim after Simulation.run returned _ { audit.disagreeing_stations returned _ }
  claim every audit.disagreeing_stations returned stations {
    result == if stations.is_empty() { 0 } else { 1 }
  }

  options = cli.read<Options>("stockpile") catch e { return cli.report(e) }
  match options.command {
    :run(file) => {
      scenario = read_scenario(file) catch e {
        return io.report(2, "stockpile: {system.unquoted_line(e.message)}")
      }

      simulate(scenario, options)
    }
    :random(wanted) => {
      scenario = generator.generate(
        options.seed, wanted.stations, wanted.piles, wanted.weighings, wanted.amendments,
      )
      if not wanted.print_scenario { return simulate(scenario, options) }
      for line in scenario.lines() { Console.print(line) }
      0
    }
  }
}
