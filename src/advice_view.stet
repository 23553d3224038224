// Advice as it's sent to a student.
import json { Json }
import ./bench { Bench }
import ./coach { Advice }
import ./coach/plan { Plan }
import ./color { Color, Distance }
import ./dabs { DabCount }
import ./kit { Spoonful }
import ./named_step { dabs_by_name, KeptWeight, NamedStep, names_dabs }
import ./mixture

// `step` is the body to post as the next step, and `short_mg` is for the mixture after it.
pub data PlanView is Json {
  step: NamedStep,
  predicted_color: Color,
  predicted_distance: Distance,
  is_predicted_to_match: Bool,
  waste_mg: Int,
  short_mg: Int? = none,
}

pub type Action = measure | add | restart | matched | stuck | out_of_steps

const stall_warning = "Your last two steps changed too little. "
  + "Your paints may not reach this color, so ask your teacher before you use more. "

// `is_stalled` is true or left out.
pub data AdviceView is Json {
  action: Action,
  message: Text,
  is_stalled: Bool? = none,
  suggestion: PlanView? = none,
  alternative: PlanView? = none,
}

pub fn advice_for(bench: Bench) -> AdviceView {
  claim identical(result, advice_view(bench, coach.advice(bench)))

  advice_view(bench, coach.advice(bench))
}

// Nothing calls this. It proves that either plan's step is accepted if its JSON is posted as it is,
// while her kit and mixture are still as they were.
pub fn shown_step_is_accepted(edit bench: Bench, takes_alternative: Bool) -> Bool fails nothing {
  claim result

  reply = advice_for(bench)
  shown = (if takes_alternative { reply.alternative } else { reply.suggestion }) else return true
  posted = json.decode_strict<NamedStep>(json.encode(shown.step)) catch _ { return false }
  spec given = coach.advice(bench)
  prove given is :suggest(best, alternative)
    and (if takes_alternative { alternative } else { some(best) }) is some(plan)
    and posted.keep_mg == plan.keep_mg
    and named_step.stands_for(bench.palette, posted.add, plan.counts)
    and mixture.allows_step(bench.mixture, bench.kit, plan.keep_mg, plan.counts)

  bench.take_step(posted) catch _ { return false }
  true
}

// Nothing calls this either. It proves that she ends up just as short as either plan said.
pub fn ends_as_short_as_shown(edit bench: Bench, takes_alternative: Bool) -> Bool fails nothing {
  claim result

  given = coach.advice(bench)
  :suggest(best, alternative) = given else return true
  plan = (if takes_alternative { alternative } else { some(best) }) else return true
  reply = advice_view(bench, given)
  shown = (if takes_alternative { reply.alternative } else { reply.suggestion }) else return false
  bench.mixture.take_step(
    edit bench.kit,
    plan.keep_mg,
    plan.counts,
    shown.is_predicted_to_match,
  ) catch _ {
    return false
  }

  bench.mixture.short_mg() == shown.short_mg
}

fn advice_view(bench: Bench, advice: Advice) -> AdviceView {
  claim result.action == match advice {
    :measure => Action.measure
    :matched => :matched
    :stuck => :stuck
    :out_of_steps => :out_of_steps
    :suggest(best, _) => if best.keep_mg is none { :add } else { :restart }
  }

  claim if advice is :suggest(best, alternative) {
    shows(bench, result.suggestion, best) and shows(bench, result.alternative, alternative)
  } else {
    result.suggestion is none and result.alternative is none
  }

  // She's warned just when she's told to use more paint after two idle steps.
  claim result.is_stalled
    == if advice is :suggest(_, _) and bench.mixture.progress.is_stalled(bench.mixture.target) {
      some(true)
    } else {
      none
    }

  // The message says what the reply's own fields do.
  claim if result.suggestion is some(best) {
    result.message
      == (if result.is_stalled == true { stall_warning } else { "" })
        + restart_words(best, result.alternative, bench.kit.spoonful_mg)
        + "Add "
        + dabs_in_words(best.step.add)
        + ", then measure again."
        + (if best.is_predicted_to_match {
          ""
        } else {
          " That should come closer, but isn't expected to match."
        })
        + short_words(" That would leave you ", best.short_mg)
  }

  claim result.message.starts_with("It's a match") == (advice is :matched)
  claim if advice is :matched {
    result.message
      == "It's a match, and the recipe is saved."
        + short_words(" You're ", bench.mixture.short_mg())
  }

  match advice {
    :measure => AdviceView { action: :measure, message: "Mix well, and measure the color." }
    :matched => {
      var message = "It's a match, and the recipe is saved."
      if bench.mixture.short_mg() is some(mg) and mg > 0 { message.add(" You're {mg} mg short.") }
      AdviceView { action: :matched, message }
    }
    :stuck => AdviceView {
      action: :stuck,
      message: "Nothing in your kit seems to help enough. Restock it, or start a new mixture.",
    }
    :out_of_steps => AdviceView {
      action: :out_of_steps,
      message: "This recipe has no room for another step. Start a new mixture.",
    }
    :suggest(best, other) => {
      suggestion = plan_view(bench, best)
      alternative = other.map(plan => plan_view(bench, plan))
      words = instructions(suggestion, alternative, bench.kit.spoonful_mg)
      is_stalled = bench.mixture.progress.is_stalled(bench.mixture.target)
      AdviceView {
        action: if best.keep_mg is none { :add } else { :restart },
        message: if is_stalled { stall_warning + words } else { words },
        is_stalled: if is_stalled { true } else { none },
        suggestion,
        alternative,
      }
    }
  }
}

// Every field of the view is the plan's, and there's a view just if there's a plan.
spec fn shows(bench: Bench, shown: PlanView?, given: Plan?) -> Bool {
  plan = given else return shown is none
  shown is some(view)
    and view.step.keep_mg == plan.keep_mg
    and names_dabs(bench.palette, view.step.add, plan.counts)
    and identical(view.predicted_color, plan.color)
    and view.predicted_distance == plan.distance
    and view.is_predicted_to_match == (plan.distance <= bench.mixture.target.tolerance)
    and view.waste_mg == plan.waste_mg
    and bench.mixture.is_short_by(view.short_mg, plan.weight_mg * 1_000)
}

// What ends a message if she's short.
spec fn short_words(opening: [u8], short_mg: Int?) -> [u8] {
  if short_mg is some(mg) and mg > 0 { opening + signed_decimal(mg) + " mg short." } else { [] }
}

// What comes before the dabs. It only speaks of a saving if there's one, and then it's exact.
spec fn restart_words(best: PlanView, alternative: PlanView?, spoonful_mg: Spoonful) -> [u8] {
  mg = best.step.keep_mg else return []
  saving = if alternative is some(other) { other.waste_mg - best.waste_mg } else { 0 }
  reason = if saving > 0 { "wastes " + signed_decimal(saving) + " mg less" } else { "gets closer" }
  if mg == 0 {
    return "Starting clean " + reason + ". Set everything aside. "
  }

  "Restarting from "
    + (if mg == spoonful_mg {
      "a spoonful "
    } else {
      signed_decimal(mg / spoonful_mg) + " spoonfuls "
    })
    + reason
    + ". Keep "
    + signed_decimal(mg)
    + " mg, and set the rest aside. "
}

fn plan_view(bench: Bench, plan: Plan) -> PlanView {
  PlanView {
    step: NamedStep {
      keep_mg: plan.keep_mg.map(mg => KeptWeight(mg)),
      add: dabs_by_name(bench.palette, plan.counts),
    },
    predicted_color: plan.color,
    predicted_distance: plan.distance,
    is_predicted_to_match: bench.mixture.target.accepts(plan.distance),
    waste_mg: plan.waste_mg,
    short_mg: bench.mixture.short_mg_at(plan.weight_mg),
  }
}

fn dabs_in_words(add: Map<Text, DabCount>) -> Text {
  claim result
    == add.entry_list().map(each => "{each.value.with_noun("dab")} of {each.key}").join(" and ")

  add.map((name, count) => "{count.with_noun("dab", "dabs")} of {name}").join(" and ")
}

fn instructions(best: PlanView, alternative: PlanView?, spoonful_mg: Spoonful) -> Text {
  var text = "Add {dabs_in_words(best.step.add)}, then measure again."
  if best.step.keep_mg is some(mg) {
    reason = if alternative is some(other) and best.waste_mg < other.waste_mg {
      "wastes {other.waste_mg - best.waste_mg} mg less"
    } else {
      "gets closer"
    }

    portion = if mg == spoonful_mg { "a spoonful" } else { "{mg / spoonful_mg} spoonfuls" }
    text = if mg == 0 {
      "Starting clean {reason}. Set everything aside. {text}"
    } else {
      "Restarting from {portion} {reason}. Keep {mg} mg, and set the rest aside. {text}"
    }
  }

  if not best.is_predicted_to_match {
    text.add(" That should come closer, but isn't expected to match.")
  }

  if best.short_mg is some(mg) and mg > 0 { text.add(" That would leave you {mg} mg short.") }
  text
}
