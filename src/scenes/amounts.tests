// A student who needs some amount of the color.
import server/scenarios { power_loss, start }
import ../main { with_server }
import ../samples { flesh }
import ./atelier { earths_kit, earths_student, zorn_student }

with scenarios

test "an amount that isn't a whole number from 1 to 1,000,000 is refused" {
  with_server(() => {
    ann = earths_student("ann")
    before = ann.kit().body
    for need_mg in ["0", "2.5", "1000001", "-1", `"5000"`, "true", "null"] {
      expect ann.post_mixture(`{"white":1}`, need_mg).status() == 400
    }

    expect ann.kit().body == before and ann.client.get("/mixtures").int_at("items.size") == 0
    expect ann.post_mixture(`{"white":1}`, need_mg: "1").int_at("short_mg") == 0
    expect ann.post_mixture(`{"white":1}`, need_mg: "1000000").int_at("short_mg") == 999_800
  })
}

test "a mixture and its saved recipe show her amount, and how short she is" {
  with_server(() => {
    ann = earths_student("ann")
    started = ann.post_mixture(`{"white":10,"ochre":4}`, need_mg: "10000")
    expect started.int_at("need_mg") == 10_000 and started.int_at("short_mg") == 7_600

    bowl = ann.bowl_of(started)
    expect bowl.step(`{"add":{"white":39}}`).int_at("short_mg") == 0
    expect bowl.step(`{"keep_mg":9999}`).int_at("short_mg") == 1
    expect bowl.measure(flesh().color).json_at("is_matched") == "true"

    power_loss()
    start([])
    for shown in [bowl.show(), bowl.saved_recipe()] {
      expect shown.int_at("need_mg") == 10_000 and shown.int_at("short_mg") == 1
    }
  })
}

test "when she needs more than all her paint, each plan and the match say how short she is" {
  with_server(() => {
    bowl = earths_student("ann").begin(`{"white":40,"ochre":16}`, need_mg: 60_000)
    first = bowl.measure([0.3954, 0.6619, 0.7784])
    expect first.text_at("advice.message")
      == "Add 7 dabs of red, then measure again. That would leave you 50050 mg short."

    expect first.int_at("advice.suggestion.short_mg") == 50_050
    expect first.int_at("advice.alternative.step.keep_mg") == 2_000
    expect first.int_at("advice.alternative.short_mg") == 57_400

    _ = bowl.step(first.json_at("advice.suggestion.step"))
    expect bowl.measure([0.341, 0.509, 0.769]).text_at("advice.message")
      == "It's a match, and the recipe is saved. You're 50050 mg short."

    expect bowl.saved_recipe().int_at("short_mg") == 50_050
  })
}

test "with no full plan, she keeps one spoonful, though two would leave her less short" {
  (need_mg, keep_mg, short_mg) = each((12_400, 4_000, 0), (12_600, 2_000, 6_000))
  with_server(() => {
    ann = earths_student("ann")
    _ = ann.put_kit(earths_kit(white: 78))
    bowl = ann.begin(`{"white":44,"ochre":16,"red":28}`, need_mg)
    verdict = bowl.measure([0.2685, 0.3558, 0.7535])
    expect verdict.int_at("advice.suggestion.step.keep_mg") == keep_mg
    expect verdict.int_at("advice.suggestion.short_mg") == short_mg
    expect verdict.json_at("advice.suggestion.is_predicted_to_match") == "true"
  })
}

test "a first guess that's far too dark is set aside, and doesn't cost her all her white" {
  with_server(() => {
    ann = earths_student("ann", goal: [0.6, 0.69, 0.86])
    bowl = ann.begin(`{"ochre":10,"red":20}`, need_mg: 3_000)
    verdict = bowl.measure([0.0363, 0.0786, 0.5231])
    expect verdict.text_at("advice.action") == "restart" and not verdict.contains("alternative")
    expect verdict.text_at("advice.message").contains("Set everything aside.")
    expect verdict.int_at("advice.suggestion.step.keep_mg") == 0
    expect verdict.int_at("advice.suggestion.short_mg") == 0
    expect verdict.int_at("advice.suggestion.waste_mg") <= 2_000 + 4_000
    expect verdict.json_at("advice.suggestion.is_predicted_to_match") == "true"

    clean = bowl.step(`{"keep_mg":0,"add":{"white":17,"ochre":1,"red":1}}`)
    expect clean.json_at("recipe.weight_mg") == "3550.000"
    expect clean.json_at("recipe.steps.1.set_aside_mg") == `{"ochre":1000.000,"red":1000.000}`
    expect ann.dabs_left() == [183, 89, 79]
  })
}

test "with no amount, no reply speaks of one" {
  with_server(() => {
    bowl = zorn_student("ann").begin(`{"white":40,"ochre":16}`)
    for reply in [
      bowl.measure([0.3954, 0.6619, 0.7784]),
      bowl.measure(flesh().color),
      bowl.saved_recipe(),
    ] {
      expect reply.contains("weight_mg")
        and not reply.contains("need")
        and not reply.contains("short")
    }
  })
}
