// Amounts of ore in whole kilograms, and how a loader divides one.
import ./full_replay { exact, share }

pub type Kilograms = Int where it >= 0

// The weight of the rock includes the phosphate that's in it.
pub data Ore { rock: Kilograms, phosphate: Kilograms } where phosphate <= rock

pub const no_ore = Ore { rock: 0, phosphate: 0 }

pub fn Ore.plus(self, other: Ore) -> Ore {
  Ore { rock: @rock + other.rock, phosphate: @phosphate + other.phosphate }
}

pub fn Ore.minus(self, part: Ore) -> Ore {
  require @contains(part)

  Ore { rock: @rock - part.rock, phosphate: @phosphate - part.phosphate }
}

// Whether there's enough phosphate for `part`, and enough of the rest of the rock too.
pub fn Ore.contains(self, part: Ore) -> Bool {
  part.phosphate <= @phosphate and part.rock - part.phosphate <= @rock - @phosphate
}

// Returns the same rock with the phosphate that the lab found, or none if it can't hold that much.
pub fn Ore.assayed(self, phosphate: Kilograms) -> Ore? {
  if phosphate <= @rock { Ore { rock: @rock, phosphate } } else { none }
}

// Returns what a loader gets when it asks this pile for `wanted` kilograms of rock.
pub fn Ore.scoop(self, wanted: Kilograms) -> Ore {
  claim never panics
  claim exact(result) == share(exact(self), wanted)
  claim result.rock == min(wanted, @rock)

  // The scoop has the pile's grade, to within half a kilogram of phosphate.
  claim -@rock < 2 * (result.phosphate * @rock - @phosphate * result.rock) <= @rock or @rock == 0

  // Rounding never leaves the pile with negative phosphate, or with more phosphate than rock.
  claim @contains(result)
  claim 0 <= @phosphate - result.phosphate <= @rock - result.rock

  if wanted >= @rock { return self }
  phosphate = @phosphate.mul_div(wanted, @rock, :half_up) else never
  Ore { rock: wanted, phosphate }
}

// Returns the share of phosphate, such as "27.50%", or "n/a" if there's no rock.
pub fn Ore.grade(self) -> Text {
  if @rock == 0 { return "n/a" }
  hundredths = 10_000.mul_div(@phosphate, @rock, :half_up) else never
  "{hundredths / 100}.{(hundredths % 100).zero_pad(2)}%"
}
