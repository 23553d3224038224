// The paints of one palette that a student has.
import ./dabs { DabCount, Dabs, max_dabs }
import ./strengths { Strengths }

pub type Spoonful = Int where 1 <= it <= 100_000, "must be from 1 to 100000"

// `tubes` has what's left of each of the palette's paints.
pub data Kit { tubes: List<Dabs>, spoonful_mg: Spoonful, strengths: Strengths }

// Whether the student has this many dabs of each paint.
pub fn Kit.has(self, counts: [DabCount]) -> Bool {
  counts.size == @tubes.size
    and every paint in 0..counts.size { counts[paint] <= @tubes[paint].count }
}

// What this many dabs of each paint weigh together.
pub spec fn Kit.mg_of(self, counts: [DabCount]) -> Int {
  range_list(0, counts.size).sum(paint => counts[paint] * (@tubes.get(paint)?.each_mg else 0))
}

// This many dabs of each paint, at the weights of the student's dabs.
pub fn Kit.dabs(self, counts: [DabCount]) -> List<Dabs> {
  require @has(counts)
  claim result.sum(each => each.mg()) == @mg_of(counts)

  List.filled_by(counts.size, paint => Dabs {
    count: counts[paint],
    each_mg: @tubes[paint].each_mg,
  })
}

pub fn Kit.use_up(edit self, counts: [DabCount]) {
  require @has(counts)
  claim @tubes.size == counts.size
  claim every paint in 0..counts.size {
    @tubes[paint].count == (old @tubes)[paint].count - counts[paint]
      and @tubes[paint].each_mg == (old @tubes)[paint].each_mg
  }

  for paint, count in counts { @tubes[paint].count -= count }
}

// Whether each of these dabs has a tube with room for it, whose dabs weigh the same. That can only
// be false if the kit has been restocked since they left it.
pub fn Kit.can_put_back(self, returned: [Dabs]) -> Bool {
  returned.size == @tubes.size and every paint, back in returned {
    back.count == 0
      or (back.each_mg == @tubes[paint].each_mg and @tubes[paint].count + back.count <= max_dabs)
  }
}

pub fn Kit.put_back(edit self, returned: [Dabs]) {
  require @can_put_back(returned)
  claim @tubes.size == returned.size
  claim every paint in 0..returned.size {
    @tubes[paint].count == (old @tubes)[paint].count + returned[paint].count
      and @tubes[paint].each_mg == (old @tubes)[paint].each_mg
  }

  for paint, back in returned { @tubes[paint].count += back.count }
}

// What this many dabs of each paint are estimated to amount to, in milligrams of the teacher's.
pub fn Kit.amounts(self, counts: [F64]) -> List<F64> {
  List.filled_by(counts.size, paint => {
    counts[paint] * F64(@tubes[paint].each_mg) * @strengths.factors[paint]
  })
}
