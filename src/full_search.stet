// Looks for full plans, which match and also leave the amount that a student needs. Like
// search.stet, it only proposes them.
//
// How many portions to keep is one more unknown beside the dabs, so a small spoonful takes no
// longer than a large one. It works by branch and bound. The cheapest plan that could be made if
// dabs could be divided shows where to look, and which branches aren't worth looking at.
import ./color { Distance }
import ./dabs { DabCount }
import ./least_squares { Bounds, sum_of_squares }
import ./search { as_dabs, Search, with_count }

// It begins no new branch once it has worked out this many colors. Few paints seldom need so many.
const max_effort = 10_000

// How hard the solver is held to the amount and to the limit on waste, at first and if it
// oversteps.
const stiffnesses = [100.0, 1_000.0]

// The solver still gives a little, so it aims inside each limit by this share.
const weight_margin = 0.000_1
const miss_margin = 0.005

// A plan keeps from `fewest` to `most` portions of the mixture.
pub data Portions { each_mg: Int, fewest: Int, most: Int } where each_mg > 0, 0 <= fewest <= most

// `kept` is a number of portions.
pub data Proposal { kept: Int, counts: List<DabCount> }

// `search` starts from the whole mixture, which weighs `mixture_mg`.
pub data FullSearch {
  search: Search,
  portions: Portions,
  mixture_mg: Int,
  need_mg: Int,
  max_distance: Distance,
  max_waste_mg: Int? = none,
}

// A plan here is a count for each paint and then a count of portions, and any may be a fraction.
// The solver starts from `plan`, and nothing within `bounds` should cost less than `least_cost`.
data Branch { bounds: List<Bounds>, plan: List<F64>, least_cost: F64 = 0.0 }

// Each proposal costs less than the one before. As in coach/scoring.stet, the cost is a plan's
// waste, marked up to double at `max_distance`.
pub fn FullSearch.proposals(self) -> List<Proposal> {
  Portions { fewest, most, .. } = @portions
  limits = @bounds_keeping(fewest, most)
  if @weight(limits.map(limit => limit.high)) < F64(@need_mg) { return [] }
  if @max_distance <= 0 or @max_waste() < 1.0 { return [] }

  // Keeping a lot for a rough match, and keeping little for a close one, are often separate
  // valleys, and the solver only finds the bottom of the one that it starts in.
  middle = (fewest + most) / 2
  var open: List<Branch> = [@trunk(fewest, middle)]
  if middle < most { open.push(@trunk(middle + 1, most)) }

  var found = List<Proposal>(), best_cost = F64.infinity(), effort = 0
  while effort < max_effort {
    next = open.find_min_by(branch => branch.least_cost) else break
    whole = @rounded(open.swap_remove(next), best_cost, edit open, edit effort) else continue
    for plan in with_neighbors(whole, limits) {
      effort += 1
      if @cost_if_full(plan) is some(cost) and cost < best_cost {
        best_cost = cost
        found.push(@proposal(plan))
      }
    }
  }

  found
}

fn FullSearch.bounds_keeping(self, fewest: Int, most: Int) -> List<Bounds> {
  @search.stock() + [Bounds { low: F64(fewest), high: F64(most) }]
}

// A first branch starts from the nearest color. That depends only on ratios, so a gentle pull on
// the weight stops it from shrinking to nothing.
fn FullSearch.trunk(self, fewest: Int, most: Int) -> Branch {
  (bounds, weight) = (@bounds_keeping(fewest, most), F64(max(@need_mg, @mixture_mg)))
  nearest = least_squares.minimize(bounds.map(each => each.high), bounds, plan => {
    @errors(plan) + [3.0 * (@weight(plan) - weight) / weight]
  })

  Branch { bounds, plan: nearest }
}

// Rounds the count where rounding shows most, lets the others make up for it, and repeats. The
// counts on either side go in `open`. Returns none if the branch can't improve on `best_cost`.
fn FullSearch.rounded(
  self,
  take branch: Branch,
  best_cost: F64,
  edit open: List<Branch>,
  edit effort: Int,
) -> List<F64>? {
  while branch.least_cost < best_cost {
    plan = try @cheapest(branch, edit effort)
    branch.plan = plan
    branch.least_cost = @cost(plan)
    if branch.least_cost >= best_cost { break }

    uneven = List.filled_by(plan.size, at => at).filter(at => plan[at] != plan[at].round())
    effort += 2 * uneven.size
    coarsest = uneven.max_by(at => {
      @cost(with_count(plan, at, plan[at].floor())) + @cost(with_count(plan, at, plan[at].ceil()))
    }) else return plan

    (count, Bounds { low, high }) = (plan[coarsest].round(), branch.bounds[coarsest])
    if low < count { open.push(branch.within(coarsest, low, count - 1.0)) }
    if count < high { open.push(branch.within(coarsest, count + 1.0, high)) }
    branch = branch.within(coarsest, count, count)
  }

  none
}

fn Branch.within(take self, at: Size, low: F64, high: F64) -> Branch {
  @bounds[at] = Bounds { low, high }
  @plan[at] = @plan[at].clamp(low, high)
  self
}

// Rounding may leave a plan just short, so one more and one fewer of each count are tried too.
fn with_neighbors(plan: [F64], bounds: [Bounds]) -> List<List<F64>> {
  var plans: List<List<F64>> = [copy plan]
  for at, count in plan {
    if count > bounds[at].low { plans.push(with_count(plan, at, count - 1.0)) }
    if count < bounds[at].high { plans.push(with_count(plan, at, count + 1.0)) }
  }

  plans
}

// The branch's cheapest full plan if dabs could be divided, or none if nothing is nearly full.
fn FullSearch.cheapest(self, branch: Branch, edit effort: Int) -> List<F64>? {
  var plan = copy branch.plan
  for stiffness in stiffnesses {
    plan = @solved(plan, branch.bounds, stiffness, edit effort)
    if @miss(plan) <= 1.0 and @is_within_limits(plan, leeway: 0.0) { return plan }
  }

  if @miss(plan) <= 1.1 and @is_within_limits(plan, leeway: 0.001) { plan } else { none }
}

// The squares of the solver's errors add up to the plan's cost, plus what it's charged for breaking
// a limit. It can slide along a bound, but stalls at a penalty's edge. So the weight and the waste
// are two more unknowns, which have the limits as their bounds and are tied to the plan's.
fn FullSearch.solved(
  self,
  from: [F64],
  bounds: [Bounds],
  stiffness: F64,
  edit effort: Int,
) -> List<F64> {
  weights = Bounds { low: F64(@need_mg) * (1.0 + weight_margin), high: F64.max_value() }
  wastes = Bounds { low: 0.0, high: @max_waste() * (1.0 - weight_margin) }
  (weight, waste) = (max(@weight(from), weights.low), min(@waste(from), wastes.high))
  solution = least_squares.minimize(
    from + [weight, waste],
    bounds + [weights, wastes],
    unknowns => {
      effort += 1
      plan = unknowns[..from.size]
      (errors, scale) = (@errors(plan), (@waste(plan) / waste).sqrt())
      errors.map(error => error * scale) + [
        scale,
        stiffness / 12.0 * max(sum_of_squares(errors).sqrt() - (1.0 - miss_margin), 0.0),
        stiffness * (@weight(plan) - unknowns[from.size]) / max(weight, waste),
        stiffness * (@waste(plan) - unknowns[from.size + 1]) / waste,
      ]
    },
  )

  solution[..from.size]
}

fn FullSearch.is_within_limits(self, plan: [F64], leeway: F64) -> Bool {
  @weight(plan) * (1.0 + leeway) >= F64(@need_mg) and @waste(plan) * (1.0 - leeway) <= @max_waste()
}

fn FullSearch.max_waste(self) -> F64 { F64(@max_waste_mg else Int.max_value()) }

fn FullSearch.cost(self, plan: [F64]) -> F64 { @waste(plan) * (1.0 + @miss(plan).powi(2)) }

// The plan's counts are whole, and its distance is rounded up as the coach's is.
fn FullSearch.cost_if_full(self, plan: [F64]) -> F64? {
  if not @is_within_limits(plan, leeway: 0.0) { return none }
  hundredths = F64(@max_distance.units)
  miss = (@miss(plan) * hundredths).ceil() / hundredths
  if miss <= 1.0 { @waste(plan) * (1.0 + miss * miss) } else { none }
}

fn FullSearch.proposal(self, plan: [F64]) -> Proposal {
  kept = plan[plan.size - 1].to_int() else panic("a count is finite")
  Proposal { kept, counts: as_dabs(dabs_of(plan)) }
}

fn dabs_of(plan: [F64]) -> [F64] { plan[..plan.size - 1] }

fn FullSearch.kept(self, plan: [F64]) -> F64 { plan[plan.size - 1] * F64(@portions.each_mg) }

fn FullSearch.weight(self, plan: [F64]) -> F64 { @kept(plan) + @search.weight_of(dabs_of(plan)) }

// Any step wastes at least 1 mg, and the solver divides by this.
fn FullSearch.waste(self, plan: [F64]) -> F64 {
  max(F64(@mixture_mg) - @kept(plan) + @search.weight_of(dabs_of(plan)), 1.0)
}

// The distance from the target, as a share of `max_distance`.
fn FullSearch.miss(self, plan: [F64]) -> F64 { sum_of_squares(@errors(plan)).sqrt() }

fn FullSearch.errors(self, plan: [F64]) -> List<F64> {
  // An empty bowl has no color, so it counts as further off than any that has.
  if @weight(plan) < 0.5 { return @search.goal.map(_ => 100.0 / F64(@max_distance)) }
  @search.errors_keeping(@kept(plan) / F64(@mixture_mg), dabs_of(plan))
    .map(error => error / F64(@max_distance))
}
