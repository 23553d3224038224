import random
import ./dabs { Dabs }
import ./kit { Kit }
import ./optics { Blend }
import ./samples { full_kit, zorn }
import ./target { Target }
import ./color

fn weights_of(counts: [Int]) -> List<F64> {
  List.filled_by(4, paint => F64(counts[paint] * full_kit().tubes[paint].each_mg))
}

fn mg_of(counts: [Int]) -> Int { weights_of(counts).sum().to_int() else panic("it's finite") }

// A search from a mixture of these dabs of Zorn's paints, which may keep any whole spoonfuls.
fn restart(kit: Kit, mixed: [Int], goal: [Int], need_mg: Int) -> FullSearch {
  target = Target { name: "goal", color: Blend(zorn(), weights_of(goal)).color() }
  FullSearch {
    search: Search(zorn(), kit, Blend(zorn(), weights_of(mixed)), target),
    portions: Portions {
      each_mg: kit.spoonful_mg,
      fewest: 0,
      most: (mg_of(mixed) - 1) / kit.spoonful_mg,
    },
    mixture_mg: mg_of(mixed),
    need_mg,
    max_distance: target.tolerance,
  }
}

fn Proposal.added_mg(self) -> Int { mg_of(@counts.map(count => Int(count))) }

test "a mixture that's far too dark is set aside, and one that's near is mostly kept" {
  goal = [40, 16, 7, 0]
  expect restart(full_kit(), [0, 0, 0, 200], goal, 3_000).proposals().last()?.kept == 0
  expect restart(full_kit(), [40, 16, 0, 0], goal, 3_000).proposals().last()?.kept == 4
}

test "with a spoonful of 1 mg, it keeps just the share that has the right amount of black" {
  kit = Kit { ..full_kit(), spoonful_mg: 1 }
  best = restart(kit, [0, 0, 0, 200], [400, 0, 0, 25], 8_000).proposals().last() else panic("none")
  expect best.counts == [40, 0, 0, 0] and 48 <= best.kept <= 53
}

test "her last dab can make up the amount, but not 1 mg more" {
  var kit = full_kit()
  for paint, count in [20, 8, 3, 0] { kit.tubes[paint].count = count }
  expect restart(kit, [0, 0, 0, 1], [20, 8, 3, 0], 4_950).proposals().last()?.counts
    == [20, 8, 3, 0]
  expect restart(kit, [0, 0, 0, 1], [20, 8, 3, 0], 4_951).proposals().is_empty()
}

test "nothing is proposed from an empty kit, or with no room for waste or distance" {
  empty = Kit { ..full_kit(), tubes: List.filled(4, Dabs {}) }
  expect restart(empty, [40, 0, 0, 0], [20, 8, 3, 0], 1).proposals().is_empty()
  search = restart(full_kit(), [40, 0, 0, 0], [20, 8, 3, 0], 1)
  expect FullSearch { ..search, max_waste_mg: 0 }.proposals().is_empty()
  expect FullSearch { ..search, max_distance: 0 }.proposals().is_empty()
}

test "it finds a full plan that's known to exist, within that plan's waste" (
  seed: u32,
  is_limited: Bool,
) {
  var rng = random.new(seed)
  quarter = [1 + rng.below(20), rng.below(6), rng.below(4), rng.below(3)]
  added = [1 + rng.below(30), rng.below(10), rng.below(5), rng.below(4)]
  kept = rng.below(4)
  goal = List.filled_by(4, paint => kept * quarter[paint] + added[paint])
  kit = Kit { ..full_kit(), spoonful_mg: mg_of(quarter) }
  var search = restart(kit, quarter.map(count => 4 * count), goal, 1 + rng.below(mg_of(goal)))
  waste_mg = (4 - kept) * mg_of(quarter) + mg_of(added)
  if is_limited { search.max_waste_mg = waste_mg }

  proposals = search.proposals()
  expect not proposals.is_empty()
  for each in proposals {
    kept_mg = each.kept * kit.spoonful_mg
    dabs = weights_of(each.counts.map(count => Int(count)))
    mixed = List.filled_by(4, paint => F64(each.kept) * weights_of(quarter)[paint] + dabs[paint])
    expect color.distance(Blend(zorn(), mixed).color(), Blend(zorn(), weights_of(goal)).color())
      <= 1
    expect kit.has(each.counts) and each.kept >= 0
    expect kept_mg < search.mixture_mg and kept_mg + each.added_mg() >= search.need_mg
    if is_limited {
      expect search.mixture_mg - kept_mg + each.added_mg() <= waste_mg
    }
  }
}
