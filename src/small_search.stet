// Finds every match of a few dabs, by trying them all. search.stet works with fractions of dabs,
// and can miss these, above all in a small mixture, where one dab makes a great difference.
import ./bench { Bench }
import ./color
import ./dabs { DabCount, Dabs }
import ./mixture { Measurement }

// With 16 paints, there are 4,845 ways to take up to this many dabs.
const most_dabs = 4

// The dabs that are predicted to match if they're added to this much of the mixture.
pub fn matches(bench: Bench, latest: Measurement, keep_mg: Int?) -> List<List<DabCount>> {
  claim every counts: List<DabCount> {
    if bench.kit.has(counts)
        and counts.sum() <= 4
        and counts.any(count => count > 0)
        and bench.predicted_color(latest, keep_mg, counts) returns predicted
        and color.distance(predicted, bench.mixture.target.color) returns distance
        and distance <= bench.mixture.target.tolerance {
      result.has(counts)
    }
  }

  (kept, target) = (bench.kept_blend(latest, keep_mg), bench.mixture.target)
  handfuls(bench.kit.tubes).filter(counts => {
    counts.any(count => count > 0)
      and target.accepts(color.distance(bench.color_with(kept, counts), target.color))
  })
}

// Every way to take a few dabs from these tubes, as a count for each.
fn handfuls(tubes: [Dabs]) -> List<List<DabCount>> {
  claim every counts: List<DabCount> {
    if is_handful(tubes, counts) { result.has(counts) }
  }

  var found: List<List<DabCount>> = [[]]
  for tube in tubes { found = with_one_more_paint(found, tube) }

  found
}

fn with_one_more_paint(shorter: [List<DabCount>], tube: Dabs) -> List<List<DabCount>> {
  claim every counts in shorter { has_all_after(result, counts, tube.count + 1) }

  var longer = List<List<DabCount>>()
  for at, counts in shorter {
    for count in 0..min(tube.count, most_dabs - counts.sum()) + 1 {
      invariant every earlier in shorter[..at] { has_all_after(longer, earlier, tube.count + 1) }
      invariant has_all_after(longer, counts, count)

      longer.push(counts + [DabCount(count)])
    }
  }

  longer
}

spec fn is_handful(tubes: [Dabs], counts: [DabCount]) -> Bool {
  counts.size == tubes.size
    and counts.sum() <= most_dabs
    and every paint in 0..counts.size { counts[paint] <= tubes[paint].count }
}

// These counts are listed with each further count under the limit that leaves them a handful.
spec fn has_all_after(listed: [List<DabCount>], counts: [DabCount], limit: Int) -> Bool {
  every count: DabCount {
    if count < limit and counts.sum() + count <= most_dabs {
      any each in listed { each == counts + [count] }
    }
  }
}

expect handfuls(List.filled(16, Dabs { count: 9, each_mg: 1 })).size == 4_845
