// Decides what to tell a student to do next. The work is done in the folder coach/: finding.stet
// finds plans, scoring.stet weighs them and choosing.stet picks among them. promises.stet spells
// out what she can rely on.
import ./bench { Bench }
import ./coach/choosing { choice }
import ./coach/finding { closer_plans, full_plans, full_plans_among }
import ./coach/plan { Plan, predict }
import ./coach/promises { competes, is_full, is_small_match, would_match }
import ./coach/proof_terms { is_among }
import ./mixture { max_steps }

// `stuck` means that nothing in the kit was found to help enough. The best plan comes with the one
// that it was weighed against, if any: a restart beside carrying on, or the reverse.
pub type Advice = measure | matched | stuck | out_of_steps | suggest(best: Plan, alternative: Plan?)

pub fn advice(bench: Bench) -> Advice {
  claim promises.suits_her_mixture(bench, result)
  claim promises.shows_only_good_plans(bench, result)
  claim promises.shows_no_third_clean_start(bench, result)
  claim promises.advises_the_better_kind(bench, result)

  // A plan has been found once `predict` has returned it.
  claim every predict returned plan {
    if competes(bench, plan) { promises.does_justice_to(bench, result, plan) }
  }

  claim every predict returned plan {
    if is_full(bench, plan) { promises.shows_only_full_plans(bench, result) }
  }

  // Unless it's full, her advice is the choice that takes no account of an amount.
  claim every choice(_, _, aim, _) returned usual {
    if aim == :any_gain {
      identical(result, usual) or promises.shows_only_full_plans(bench, result)
    }
  }

  // Before she's stuck or told what to do, both kinds of plan are looked for, and no small match is
  // overlooked, whatever the searches propose.
  claim if result is :stuck | :suggest(_, _) {
    closer_plans(is_restart: false, to_beat: none) called
      and closer_plans(is_restart: true, to_beat: none) called
  }

  claim if result is :stuck | :suggest(_, _) and bench.mixture.need_mg is not none {
    full_plans(is_restart: false, to_beat: none) called
      and full_plans(is_restart: true, to_beat: none) called
  }

  claim every plan: Plan {
    if result is :stuck | :suggest(_, _) and is_small_match(bench, plan) {
      promises.matches_as_well_as(bench, result, plan)
    }
  }

  latest = bench.mixture.measurement else return :measure
  if bench.mixture.is_matched() { return :matched }
  if bench.mixture.recipe.steps.size >= max_steps { return :out_of_steps }

  var found = List<Plan>()
  usual = choice(bench, latest, :any_gain, edit found)
  prove every predict returned plan {
    if would_match(bench, plan) { is_among(plan, found) }
  }

  if bench.mixture.need_mg is none { return usual }

  // The usual search may have come upon full plans too.
  var full_found = full_plans_among(bench, found)
  prove every predict returned plan {
    if is_full(bench, plan) { is_among(plan, full_found) }
  }

  full = choice(bench, latest, :full, edit full_found)
  prove every predict returned plan {
    if is_full(bench, plan) { is_among(plan, full_found) }
  }

  prove if full is :stuck { full_found.is_empty() }
  if full is :stuck { usual } else { full }
}
