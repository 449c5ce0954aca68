// What happens at a mine, as the input to a simulation.
import ./entries { Change }
import ./records { Movement, Station, TicketName, Time }

// The names of the stations and the piles, by their numbers.
pub data Mine { stations: List<Text>, piles: List<Text> }

// Whatever can happen to a station, apart from a weighing or an amendment.
pub type Control = disconnect | reconnect | crash | restart | show

// `weighed_at` is earlier than its step's time if the ticket was keyed in late.
pub type Action =
  | weigh(weighed_at: Time, movement: Movement)
  | amend(ticket: TicketName, change: Change)
  | control(Control)

pub data Step { time: Time, station: Station, action: Action }

// The steps may be in any order. Those that have the same time happen in the order listed.
pub data Scenario { mine: Mine, steps: List<Step> }

// Writes HH:MM:SS. The hours count on past 24.
pub fn time_text(time: Time) -> Text {
  "{(time / 3600).zero_pad(2)}:{(time / 60 % 60).zero_pad(2)}:{(time % 60).zero_pad(2)}"
}

pub fn ticket_text(mine: Mine, ticket: TicketName) -> Text {
  "{mine.stations[ticket.station]}#{ticket.number}"
}

// Writes the scenario as the lines of a file that `parser.parse` reads.
pub fn Scenario.lines(self) -> List<Text> {
  header: List<Text> = ["stations {@mine.stations.join(" ")}", "piles {@mine.piles.join(" ")}"]
  header + @steps.map(step => step.line(@mine))
}

fn Step.line(self, mine: Mine) -> Text {
  action: Text = match @action {
    :control(control) => control.name
    :weigh(weighed_at, movement) if weighed_at == @time => movement_words(mine, movement)
    :weigh(weighed_at, movement) =>
      "{movement_words(mine, movement)} weighed {time_text(weighed_at)}"
    :amend(ticket, :rewrite(:void)) => "void {ticket_text(mine, ticket)}"
    :amend(ticket, :rewrite(movement)) =>
      "correct {ticket_text(mine, ticket)} {movement_words(mine, movement)}"
    :amend(ticket, :assay(phosphate)) => "assay {ticket_text(mine, ticket)} {phosphate}"
  }

  "{time_text(@time)} {mine.stations[@station]} {action}"
}

pub fn movement_words(mine: Mine, movement: Movement) -> Text {
  match movement {
    :load(to, ore) => "load {mine.piles[to]} {ore.rock} {ore.phosphate}"
    :transfer(from, to, rock) => "transfer {mine.piles[from]} {mine.piles[to]} {rock}"
    :ship(from, rock) => "ship {mine.piles[from]} {rock}"
    :void => "void"
  }
}
