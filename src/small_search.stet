// Finds every match of a few dabs, by trying them all. search.stet works with fractions of dabs,
// and can miss these, above all in a small mixture, where one dab makes a great difference.
import ./bench { Bench }
import ./color
import ./dabs { DabCount, Dabs }
import ./mixture { Measurement }

// With 16 paints, there are 4,845 ways to take up to this many dabs.
const most_dabs = 4

// The dabs that are predicted to match if they're added to this much of the mixture.
pub fn matches(bench: Bench, latest: Measurement, keep_mg: Int?) -> List<List<DabCount>> {
  (kept, target) = (bench.kept_blend(latest, keep_mg), bench.mixture.target)
  handfuls(bench.kit.tubes, most_dabs).filter(counts => {
    counts.any(count => count > 0)
      and target.accepts(color.distance(bench.color_with(kept, counts), target.color))
  })
}

// Every way to take up to `most` dabs from these tubes, as a count for each.
fn handfuls(tubes: [Dabs], most: Int) -> List<List<DabCount>> {
  claim terminates

  last = tubes.last() else return [[]]
  var found = List<List<DabCount>>()
  for count in 0..min(last.count, most) + 1 {
    for others in handfuls(tubes[..tubes.size - 1], most - count) {
      found.push(others + [DabCount(count)])
    }
  }

  found
}

expect handfuls(List.filled(16, Dabs { count: 9, each_mg: 1 }), most_dabs).size == 4_845
