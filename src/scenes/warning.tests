// The warning that her last two steps changed too little.
import server/scenarios { power_loss, Reply, start }
import ../main { with_server }
import ./atelier { Bowl, earths_kit, earths_student, Student }

with scenarios

const warning = "Your last two steps changed too little. Your paints may not reach this color, "
  + "so ask your teacher before you use more. "

// With her dull ochre, these are 1.19 and 1.15 from the target.
const at_1_19 = [0.347, 0.512, 0.728]
const at_1_15 = [0.348, 0.509, 0.73]
const last_dabs = `{"white":18,"ochre":6,"red":4}`

// Expects the advice in this reply to be to add paint, with the warning or without.
fn expect_warning(verdict: Reply, is_stalled: Bool) {
  expect verdict.text_at("advice.action") == "add"
  opening = if is_stalled { warning + "Add " } else { "Add " }
  expect verdict.text_at("advice.message").starts_with(opening)
  expect verdict.contains("is_stalled") == is_stalled
  if is_stalled { expect verdict.json_at("advice.is_stalled") == "true" }
}

fn Bowl.add_and_measure(self, dabs: Str, color: [F64]) -> Reply {
  @add(dabs)
  @measure(color)
}

// Takes three steps, of which the last two are idle. Returns the reply that first warns her too.
fn Student.stall(self) -> (Bowl, Reply) {
  bowl = @begin(`{"white":40,"ochre":16}`)
  _ = bowl.measure([0.395, 0.662, 0.731])
  for (dabs, color) in [
    (`{"white":12,"ochre":4,"red":10}`, [0.345, 0.508, 0.728]),
    (`{"white":13,"ochre":5,"red":2}`, at_1_19),
  ] {
    expect_warning(bowl.add_and_measure(dabs, color), is_stalled: false)
  }

  warned = bowl.add_and_measure(last_dabs, at_1_15)
  expect_warning(warned, is_stalled: true)
  (bowl, warned)
}

test "she's warned while her last two steps should have matched, and changed too little" {
  with_server(() => {
    (bowl, warned) = earths_student("ann").stall()
    expect bowl.advice().body == warned.json_at("advice")
    power_loss()
    start([])
    expect bowl.advice().body == warned.json_at("advice")

    // A measurement that she replaces doesn't count, and nor does a step that she takes back.
    expect not bowl.measure([0.37, 0.56, 0.73]).json_at("advice").contains("is_stalled")
    expect_warning(bowl.measure(at_1_15), is_stalled: true)
    _ = bowl.undo()
    expect_warning(bowl.measure(at_1_19), is_stalled: false)
    expect_warning(bowl.add_and_measure(last_dabs, at_1_15), is_stalled: true)
  })
}

test "steps that wouldn't have been predicted to match bring no warning" {
  with_server(() => {
    bowl = earths_student("ann").begin(`{"white":40,"ochre":16}`)
    _ = bowl.measure([0.395, 0.662, 0.778])
    _ = bowl.add_and_measure(`{"white":1}`, [0.399, 0.665, 0.78])
    verdict = bowl.add_and_measure(`{"white":1}`, [0.403, 0.667, 0.782])
    expect_warning(verdict, is_stalled: false)
    expect verdict.json_at("advice.suggestion.step") == `{"add":{"red":8}}`
  })
}

test "a step that's recorded straight after an undo can be idle" {
  with_server(() => {
    (bowl, _) = earths_student("ann").stall()
    bowl.add(`{"white":70}`)
    for _ in 0..2 { expect bowl.undo().status() == 200 }
    expect bowl.advice().body == `{"action":"measure","message":"Mix well, and measure the color."}`
    expect_warning(bowl.add_and_measure(last_dabs, at_1_15), is_stalled: true)
  })
}

test "whatever her kit, the warning comes with any suggestion, and not with `stuck`" {
  with_server(() => {
    ann = earths_student("ann")
    (bowl, warned) = ann.stall()
    _ = ann.put_kit(earths_kit(5, 3, 2))
    low = bowl.advice()
    expect low.text_at("action") == "restart" and low.json_at("is_stalled") == "true"
    expect low.json_at("suggestion.step") == `{"keep_mg":2000,"add":{"white":5,"ochre":2,"red":1}}`
    expect low.json_at("suggestion.predicted_distance") == "0.77"
    expect low.text_at("message").starts_with(warning + "Restarting from a spoonful gets closer.")

    _ = ann.put_kit(earths_kit(0, 0, 0))
    empty = bowl.advice()
    expect empty.text_at("action") == "stuck"
    expect not empty.contains("is_stalled") and not empty.contains("too little")

    _ = ann.put_kit(earths_kit(117, 69, 84))
    expect bowl.advice().body == warned.json_at("advice")
  })
}
