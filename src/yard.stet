// The contents of the piles at one point in history, and what a movement does to them.
import ./full_replay { changed, exact, share }
import ./ore { Ore, no_ore }
import ./records { Movement, Pile, Record }

pub type Yard { piles: Map<Pile, Ore> }

pub fn Yard.new() -> Yard { Yard { piles: Map() } }

// A pile is empty until something is put on it.
pub fn Yard.contents(self, pile: Pile) -> Ore { @piles.get(pile) else no_ore }

pub fn Yard.set(edit self, pile: Pile, ore: Ore) { @piles[pile] = ore }

// Whether every pile holds what a full replay of these records leaves in it.
pub spec fn Yard.is_after(self, records: [Record]) -> Bool {
  every pile: Pile {
    exact(@contents(pile)) == full_replay.contents(records, pile)
  }
}

// Returns the ore that this movement would carry if it came next.
pub fn Yard.cargo(self, movement: Movement) -> Ore {
  claim exact(result) == match movement {
    :load(_, ore) => exact(ore)
    :transfer(from, _, wanted) | :ship(from, wanted) => share(exact(@contents(from)), wanted)
    :void => exact(no_ore)
  }

  match movement {
    :load(_, ore) => ore
    :transfer(from, _, wanted) | :ship(from, wanted) => @contents(from).scoop(wanted)
    :void => no_ore
  }
}

pub fn Yard.apply(edit self, movement: Movement, cargo: Ore) {
  claim every pile: Pile {
    exact(@contents(pile))
      == changed(exact((old self).contents(pile)), pile, movement, exact(cargo))
  }

  if movement.source() is some(from) { @set(from, @contents(from).minus(cargo)) }
  if movement.target() is some(to) { @set(to, @contents(to).plus(cargo)) }
}
