// A color that the teacher asks students to match.
import json { Json }
import ./color { Color, Distance }
import ./palette { Name }

pub type Tolerance = Distance where 0.1 <= it <= 20, "must be from 0.1 to 20"

pub data Target is Json { name: Name, color: Color, tolerance: Tolerance = 1 }

// Whether a color at this distance from the target counts as a match.
pub fn Target.accepts(self, distance: Distance) -> Bool { distance <= @tolerance }

// How much closer a plan has to get if it won't match. Gains are whole hundredths, so half of an
// odd tolerance is rounded up.
pub fn Target.least_gain(self) -> Distance { min(0.5, Distance(@tolerance).div(2, :ceiling)) }
