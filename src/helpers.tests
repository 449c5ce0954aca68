// Short ways to write records. Each has its time as its ticket number.
import ./ore { Kilograms, Ore }
import ./records { Movement, Pile, Record, Stamp }

fn record_at(time: Size, movement: Movement) -> Record {
  Record { stamp: Stamp { time, station: 0, ticket: time }, movement }
}

pub fn load(time: Size, pile: Pile, rock: Kilograms, phosphate: Kilograms) -> Record {
  record_at(time, :load(pile, Ore { rock, phosphate }))
}

pub fn transfer(time: Size, from: Pile, to: Pile, rock: Kilograms) -> Record {
  record_at(time, :transfer(from, to, rock))
}

pub fn ship(time: Size, pile: Pile, rock: Kilograms) -> Record {
  record_at(time, :ship(pile, rock))
}
