// The advice that follows a measurement.
import json
import server/scenarios { Reply }
import ../color { Color }
import ../main { with_server }
import ../optics { Blend }
import ../palette { Palette }
import ../samples { flesh, zorn }
import ./atelier { earths_student, log_in, set_lesson, zorn_kit, zorn_student }

with scenarios

// The color of the mixture in this reply, for a student whose red is three times as strong as the
// teacher's.
fn color_with_strong_red(mixture: Reply) -> List<F64> {
  accounts = json.parse(mixture.body).at("recipe").at("paints")
  amounts = zorn().paints.map(paint => {
    mg = accounts.at(paint.name).at("in_mixture_mg").opt_float() else 0.0
    if paint.name == "red" { 3.0 * mg } else { mg }
  })

  Blend(zorn(), amounts).color().map(shade => F64(shade))
}

test "a student is coached past an overshoot to a recipe that she can repeat" {
  with_server(() => {
    ann = zorn_student("ann")
    bowl = ann.begin(`{"white":40,"ochre":16}`)
    expect bowl.advice().text_at("action") == "measure"

    // The first advice is for the teacher's red, so it overshoots.
    var verdict = bowl.measure(color_with_strong_red(bowl.show()))
    expect verdict.text_at("advice.message") == "Add 7 dabs of red, then measure again."
    var steps = List<Text>()
    for action in ["add", "restart"] {
      expect verdict.text_at("advice.action") == action
      expect verdict.json_at("advice") == bowl.advice().body
      steps.push(verdict.json_at("advice.suggestion.step"))
      stepped = bowl.step(steps[steps.size - 1])
      verdict = bowl.measure(color_with_strong_red(stepped))
    }

    expect verdict.text_at("advice.action") == "matched"

    // The same steps give the same mixture, which still has to be measured.
    again = ann.begin(`{"white":40,"ochre":16}`)
    for step in steps { expect again.step(step).status() == 201 }
    expect again.show().json_at("recipe") == bowl.saved_recipe().json_at("recipe")
    expect again.advice().text_at("action") == "measure"
  })
}

test "either plan's step can be posted as it is, whatever the paints are called" {
  with_server(() => {
    odd = `"Caput \"mortuum\" \\ \u00e9.0\n"`
    paints = json.decode<Palette>(json.encode(zorn()).replace(`"red"`, odd))
    ann = set_lesson(log_in("teacher"), paints, flesh())
      .enroll("ann", zorn_kit.replace(`"red"`, odd))
    for plan in ["suggestion", "alternative"] {
      bowl = ann.begin(`{"white":20,"ochre":8}`)
      step = bowl.measure([0.395, 0.662, 0.778]).json_at("advice.{plan}.step")
      expect step.contains("mortuum")
      expect bowl.step(step).json_at("recipe.steps.1.add").contains("mortuum")
    }
  })
}

test "advice follows the kit as another mixture uses it up" {
  with_server(() => {
    ann = zorn_student("ann")
    bowl = ann.begin(`{"white":10}`)
    _ = bowl.measure(color_with_strong_red(bowl.show()))
    expect bowl.advice().int_at("suggestion.step.add.red") == 2

    _ = ann.begin(`{"red":500}`)
    advice = bowl.advice()
    expect not advice.json_at("suggestion.step").contains("red")
    expect advice.text_at("message").ends_with("isn't expected to match.")

    _ = ann.begin(`{"ochre":500,"black":500}`)
    expect bowl.advice().text_at("action") == "stuck"
  })
}

test "she's told that she's stuck once no step gains enough to see, but may still take one" {
  with_server(() => {
    out_of_reach: Color = [0.3, 0.65, 0.7]
    bowl = earths_student("ann", out_of_reach).begin(`{"white":10,"ochre":4,"red":2}`)

    first = bowl.measure([0.34, 0.5, 0.77])
    restart = `{"keep_mg":2000,"add":{"white":46,"ochre":32}}`
    expect first.json_at("measurement.distance") == "5.57"
    expect first.text_at("advice.action") == "restart"
    expect first.json_at("advice.suggestion.step") == restart
    expect bowl.step(restart).status() == 201

    second = bowl.measure([0.31, 0.58, 0.74])
    expect second.json_at("measurement.distance") == "2.49"
    expect second.text_at("advice.action") == "stuck"
    expect not second.contains("suggestion") and not second.contains("alternative")
    expect bowl.advice().body == second.json_at("advice")
    expect bowl.step(`{"add":{"white":2}}`).status() == 201
  })
}
