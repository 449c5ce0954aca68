// What happens at a mine, as the input to a simulation.
import ./records { Movement, Station, Time }

// The names of the stations and the piles, by their numbers.
pub data Mine { stations: List<Text>, piles: List<Text> }

// Whatever can happen to a station, apart from a weighing.
pub type Control = disconnect | reconnect | crash | restart | show

// `weighed_at` is earlier than its step's time if the ticket was keyed in late.
pub type Action = weigh(weighed_at: Time, movement: Movement) | control(Control)

pub data Step { time: Time, station: Station, action: Action }

// The steps may be in any order. Those that have the same time happen in the order listed.
pub data Scenario { mine: Mine, steps: List<Step> }

// Writes HH:MM:SS. The hours count on past 24.
pub fn time_text(time: Time) -> Text {
  "{(time / 3600).zero_pad(2)}:{(time / 60 % 60).zero_pad(2)}:{(time % 60).zero_pad(2)}"
}
