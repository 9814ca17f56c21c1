// Tooth counts, and exact comparisons of the ratios that they give.

// This is the old module's limit too.
pub const max_teeth = 999

pub type Teeth = Int where 1 <= it <= max_teeth

// Two gears in mesh, or two sprockets on a chain. Its ratio is `driven / driver`, so a higher
// ratio is a slower gear.
pub data Pair { driver: Teeth, driven: Teeth }

pub fn Pair.has_higher_ratio(self, other: Pair) -> Bool {
  @driven * other.driver > other.driven * @driver
}

pub fn Pair.has_same_ratio(self, other: Pair) -> Bool {
  @driven * other.driver == other.driven * @driver
}

pub fn Pair.meets(self, min_teeth: Teeth) -> Bool { @driver >= min_teeth and @driven >= min_teeth }

// Each tooth of one gear meets every tooth of the other in turn, so they wear evenly.
pub fn Pair.is_hunting(self) -> Bool { @driver.gcd(@driven) == 1 }
