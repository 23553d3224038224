// Advice as it's sent to a student.
import json { Json }
import ./bench { Bench }
import ./coach { Advice, Suggestion }
import ./color { Color, Distance }
import ./named_step { dabs_by_name, NamedStep }

// `step` is the body to post as the next step.
pub data SuggestionView is Json {
  step: NamedStep,
  predicted_color: Color,
  predicted_distance: Distance,
  is_predicted_to_match: Bool,
  waste_mg: Int,
}

pub type Action = measure | add | restart | matched | stuck | out_of_steps

pub data AdviceView is Json {
  action: Action,
  message: Text,
  suggestion: SuggestionView? = none,
  alternative: SuggestionView? = none,
}

pub fn advice_view(bench: Bench, advice: Advice) -> AdviceView {
  match advice {
    :measure => AdviceView { action: :measure, message: "Mix well, and measure the color." }
    :matched => AdviceView { action: :matched, message: "It's a match, and the recipe is saved." }
    :stuck => AdviceView {
      action: :stuck,
      message: "Nothing in your kit seems to help enough. Restock it, or start a new mixture.",
    }
    :out_of_steps => AdviceView {
      action: :out_of_steps,
      message: "This recipe has no room for another step. Start a new mixture.",
    }
    :suggest(best, alternative) => AdviceView {
      action: if best.keep_mg is none { :add } else { :restart },
      message: instructions(bench, best, alternative),
      suggestion: suggestion_view(bench, best),
      alternative: alternative.map(other => suggestion_view(bench, other)),
    }
  }
}

fn suggestion_view(bench: Bench, suggestion: Suggestion) -> SuggestionView {
  SuggestionView {
    step: NamedStep {
      keep_mg: suggestion.keep_mg.map(mg => named_step.KeptWeight(mg)),
      add: dabs_by_name(bench.palette, suggestion.counts),
    },
    predicted_color: suggestion.color,
    predicted_distance: suggestion.distance,
    is_predicted_to_match: bench.mixture.target.accepts(suggestion.distance),
    waste_mg: suggestion.waste_mg,
  }
}

fn instructions(bench: Bench, best: Suggestion, alternative: Suggestion?) -> Text {
  dabs = dabs_by_name(bench.palette, best.counts)
    .map((name, count) => "{count.with_noun("dab", "dabs")} of {name}")
  var text = "Add {dabs.join(" and ")}, then measure again."
  if best.keep_mg is some(mg) {
    reason = if alternative is some(other) and best.waste_mg < other.waste_mg {
      "wastes {other.waste_mg - best.waste_mg} mg less"
    } else {
      "gets closer"
    }

    text = "Restarting from a spoonful {reason}. Keep {mg} mg, and set the rest aside. {text}"
  }

  if not bench.mixture.target.accepts(best.distance) {
    text.add(" That should come closer, but isn't expected to match.")
  }

  text
}
