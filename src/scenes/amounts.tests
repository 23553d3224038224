// A student who needs some amount of the color.
import server/scenarios
import ../main { with_server }
import ./atelier { earths_kit, earths_student }

with scenarios

test "with no full plan, she keeps one spoonful, though two would leave her less short" {
  (need_mg, keep_mg, short_mg) = each((12_400, 4_000, 0), (12_600, 2_000, 6_000))
  with_server(() => {
    ann = earths_student("ann")
    _ = ann.put_kit(earths_kit(white: 78))
    bowl = ann.begin(`{"white":44,"ochre":16,"red":28}`, need_mg)
    verdict = bowl.measure([0.2685, 0.3558, 0.7535])
    expect verdict.int_at("advice.suggestion.step.keep_mg") == keep_mg
    expect verdict.int_at("advice.suggestion.short_mg") == short_mg
    expect verdict.json_at("advice.suggestion.is_predicted_to_match") == "true"
  })
}
