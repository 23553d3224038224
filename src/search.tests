import random
import ./dabs { Dabs }
import ./samples { full_kit, zorn }

const each_mg = [200.0, 100.0, 50.0, 20.0]

fn blend_of(counts: [Int]) -> Blend {
  Blend(zorn(), List.filled_by(4, paint => F64(counts[paint]) * each_mg[paint]))
}

fn matches(start: [Int], added: [DabCount], target: Target) -> Bool {
  mixed = blend_of(List.filled_by(4, paint => start[paint] + added[paint]))
  color.distance(mixed.color(), target.color) <= target.tolerance
}

fn weight_of(counts: [DabCount]) -> Int {
  200 * counts[0] + 100 * counts[1] + 50 * counts[2] + 20 * counts[3]
}

fn lightest_match(kit: Kit, start: [Int], target: Target) -> List<DabCount>? {
  proposals = Search(zorn(), kit, blend_of(start), target).proposals()
  expect proposals.all(counts => kit.has(counts))
  proposals.filter(counts => matches(start, counts, target)).min_by(counts => weight_of(counts))
}

test "it adds white along with a dab of black that would be too much alone" {
  target = Target { name: "pale gray", color: blend_of([30, 0, 0, 1]).color() }
  found = lightest_match(full_kit(), [2, 0, 0, 0], target) else panic("no match was found")
  expect found[3] == 1 and 15 <= found[0] <= 30
}

test "an empty kit has nothing to propose" {
  kit = Kit { ..full_kit(), tubes: List.filled(4, Dabs {}) }
  expect Search(zorn(), kit, blend_of([1, 0, 0, 0]), samples.flesh()).proposals().is_empty()
}

test "it finds a match that's known to exist, at about its weight or less" (
  seed: u32,
  is_short: Bool,
) {
  var rng = random.new(seed), kit = full_kit()
  start = [1 + rng.below(20), rng.below(6), rng.below(4), rng.below(3)]
  added = [1 + rng.below(30), rng.below(10), rng.below(5), rng.below(4)].map(n => DabCount(n))
  if is_short {
    for paint in 0..4 { kit.tubes[paint].count = added[paint] }
  }

  goal = blend_of(List.filled_by(4, paint => start[paint] + added[paint])).color()
  found = lightest_match(kit, start, Target { name: "goal", color: goal })
  expect found is some(counts) and weight_of(counts) <= weight_of(added) * 13 / 10
}

test "a second look finds the nearest color for its weight, and nothing if it has no weight" {
  target = Target { name: "goal", color: blend_of([29, 8, 3, 0]).color() }
  finder = Search(zorn(), full_kit(), blend_of([10, 1, 3, 0]), target)
  expect finder.proposals_near(weight_of([19, 7, 0, 0])).has([19, 7, 0, 0])
  expect finder.proposals_near(each(0, -1)).is_empty()
}

test "where whole dabs overshoot its weight, a second look also tries a dab fewer of each paint" {
  target = Target { name: "goal", color: blend_of([29, 8, 3, 0]).color() }
  finder = Search(zorn(), full_kit(), blend_of([10, 1, 3, 0]), target)
  proposals = finder.proposals_near(weight_of([19, 7, 0, 0]) - 1)
  expect proposals.has([18, 7, 0, 0]) and proposals.has([19, 6, 0, 0])
}
