// Paint is handled in whole dabs, and a dab of each paint has a known weight.

pub const max_dabs = 10_000

pub type DabCount = Int where 0 <= it <= max_dabs, "must be from 0 to 10000"
pub type DabWeight = Int where 1 <= it <= 10_000, "must be from 1 to 10000"

// Some dabs of one paint. A paint that the student doesn't own has no dabs and no weight.
pub data Dabs { count: DabCount = 0, each_mg: Int = 0 }
  where 0 <= each_mg <= 10_000, count == 0 or each_mg > 0

pub fn Dabs.mg(self) -> Int { @count * @each_mg }
