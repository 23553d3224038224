// The paints of one palette that a student has.
import ./dabs { Dabs }

pub type Spoonful = Int where 1 <= it <= 100_000, "must be from 1 to 100000"

// `tubes` has what's left of each of the palette's paints.
pub data Kit { tubes: List<Dabs>, spoonful_mg: Spoonful }
