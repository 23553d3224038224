// Taking back a step.
import tasks
import server/scenarios
import ../main { with_server }
import ../samples { flesh }
import ./atelier { Bowl, earths_student, sign_up, Student, zorn_kit, zorn_student }

with scenarios

// Begins with 40 white and 16 ochre, measures, and then records 70 red in place of 7.
fn Student.mistype_red(self) -> Bowl {
  bowl = @begin(`{"white":40,"ochre":16}`)
  _ = bowl.measure([0.395, 0.662, 0.778])
  bowl.add(`{"red":70}`)
  bowl
}

// Begins with 40 white and 16 ochre, and adds 7 red and then 2 white.
fn Student.take_three_steps(self) -> Bowl {
  bowl = @begin(`{"white":40,"ochre":16}`)
  bowl.add(`{"red":7}`)
  expect bowl.step(`{"add":{"white":2}}`).int_at("recipe.steps.size") == 3
  bowl
}

// Expects an undo to be refused with 409 and this code, and to change nothing.
fn Student.expect_no_undo(self, bowl: Bowl, code: Str) {
  before = (bowl.show().body, @kit().body)
  refused = bowl.undo()
  expect refused.status() == 409 and refused.text_at("error") == code
  expect (bowl.show().body, @kit().body) == before
}

test "an undo takes a step out of the recipe, and puts its dabs back" {
  with_server(() => {
    ann = earths_student("ann")
    bowl = ann.mistype_red()
    undone = bowl.undo()
    expect undone.status() == 200 and undone.body == bowl.show().body
    expect undone.int_at("recipe.steps.size") == 1
    expect undone.json_at("recipe.weight_mg") == "9600.000"
    expect not undone.json_at("recipe").contains("red")
    expect ann.dabs_left() == [160, 84, 100]
    expect bowl.advice().text_at("action") == "measure"
    expect bowl.measure([0.395, 0.662, 0.778]).text_at("advice.message")
      == "Add 7 dabs of red, then measure again."
  })
}

test "an undo forgets the measurement since that step, and keeps the one before" {
  with_server(() => {
    ann = earths_student("ann")
    bowl = ann.mistype_red()
    _ = bowl.measure([0.277, 0.374, 0.753])
    expect ann.strength("red") == 0.463
    expect not bowl.undo().contains("measured_at")
    expect ann.strength("red") == 1.0
    expect ann.kit().int_at("tubes.ochre.measurements") == 1

    bowl.add(`{"red":7}`)
    expect bowl.measure([0.277, 0.374, 0.753]).json_at("advice.suggestion.step")
      == `{"keep_mg":2000,"add":{"white":17,"ochre":7}}`
    expect ann.strength("red") == 2.139
  })
}

test "an undo brings back what the step set aside" {
  with_server(() => {
    ann = earths_student("ann")
    started = ann.post_mixture(`{"white":44,"ochre":16,"red":28}`, need_mg: "12000")
    bowl = ann.bowl_of(started)
    expect bowl.step(`{"keep_mg":400,"add":{"white":34,"ochre":14}}`).int_at("short_mg") == 3_400

    undone = bowl.undo()
    expect undone.body == started.body and undone.int_at("short_mg") == 200
    for (paint, mg) in [("white", 8_800), ("ochre", 1_600), ("red", 1_400)] {
      expect undone.json_at("recipe.paints.{paint}.in_mixture_mg") == "{mg}.000"
      expect undone.json_at("recipe.paints.{paint}.set_aside_mg") == "0.000"
    }

    expect ann.dabs_left() == [156, 84, 72]
  })
}

test "a clean start that's taken back isn't one of her two" {
  with_server(() => {
    bowl = earths_student("ann", goal: [0.6, 0.69, 0.86]).begin(`{"white":1}`, need_mg: 3_000)
    _ = bowl.step(`{"keep_mg":0,"add":{"ochre":10,"red":20}}`)
    _ = bowl.step(`{"keep_mg":0,"add":{"white":1}}`)
    expect bowl.undo().int_at("recipe.steps.size") == 2

    verdict = bowl.measure([0.0363, 0.0786, 0.5231])
    expect verdict.text_at("advice.action") == "restart"
    expect verdict.int_at("advice.suggestion.step.keep_mg") == 0
  })
}

test "she may undo again, but not her first dabs" {
  with_server(() => {
    ann = earths_student("ann")
    bowl = ann.take_three_steps()
    for left in [2, 1] { expect bowl.undo().int_at("recipe.steps.size") == left }

    expect ann.dabs_left() == [160, 84, 100]
    ann.expect_no_undo(bowl, "nothing_to_undo")

    _ = bowl.measure([0.395, 0.662, 0.778])
    ann.expect_no_undo(bowl, "nothing_to_undo")
  })
}

test "an undo is refused while her tubes can't take the dabs, and once she has a match" {
  with_server(() => {
    ann = zorn_student("ann")
    bowl = ann.take_three_steps()
    for restocked in [
      zorn_kit.replace("200}", "201}"),
      zorn_kit.replace("500", "9999"),
      `{"spoonful_mg":2000,"tubes":{}}`,
    ] {
      expect ann.put_kit(restocked).status() == 200
      ann.expect_no_undo(bowl, "kit_changed")
    }

    _ = ann.put_kit(zorn_kit)
    expect bowl.undo().status() == 200 and ann.dabs_left() == [502, 500, 500]
    _ = bowl.measure(flesh().color)
    ann.expect_no_undo(bowl, "matched")
  })
}

test "an undo that's sent again takes back one step, and nobody else can send one" {
  with_server(() => {
    ann = earths_student("ann")
    bowl = ann.take_three_steps()
    retrying = bowl.with_key("once")
    (first, second) = (retrying.undo(), retrying.undo())
    expect second.status() == 200 and second.body == first.body

    expect bowl.used_by(sign_up("bo")).undo().status() == 404
    expect Bowl { ..bowl, id: "unknown" }.undo().status() == 404
    expect bowl.show().body == first.body and first.int_at("recipe.steps.size") == 2
    expect ann.dabs_left() == [160, 84, 93]
  })
}

test "undos that race each take back a different step" {
  with_server(() => {
    ann = earths_student("ann")
    bowl = ann.take_three_steps()
    statuses = simulate(only: [], () => tasks.map_index(3, _ => bowl.undo().status()))
    expect statuses.sorted() == [200, 200, 409] and ann.dabs_left() == [160, 84, 100]
  })
}

test "when a match and an undo race, the recipe is the one that was confirmed" {
  with_server(() => {
    ann = earths_student("ann")
    bowl = ann.mistype_red()
    replies = simulate(only: [], () => {
      tasks.map_index(2, i => if i == 0 { bowl.measure(flesh().color) } else { bowl.undo() })
    })

    saved = bowl.saved_recipe()
    expect saved.json_at("recipe") == replies[0].json_at("recipe")
    outcome = (replies[1].status(), saved.int_at("recipe.steps.size"), ann.dabs_left()[2])
    expect outcome is (200, 1, 100) | (409, 2, 30)
  })
}

test "whatever fails, an undo is kept once it's acknowledged, and a retry doesn't take back more" {
  set_time_limit(120s)
  with_server(() => {
    ann = zorn_student("ann")
    bowl = ann.begin(`{"white":10}`)
    for key in 0..3 { _ = bowl.add_red(key) }
    senders = ["first", "second"].map(key => bowl.with_key(key))
    replies = simulate(() => tasks.map_index(2, i => senders[i].undo()))
    undone = 4 - bowl.show().int_at("recipe.steps.size")
    expect undone >= replies.count(reply => reply.end is :status(200))
    expect ann.kit().int_at("tubes.red.dabs") == 497 + undone

    for sender in senders { expect sender.undo().status() == 200 }
    expect bowl.show().int_at("recipe.steps.size") == 2
    expect ann.kit().int_at("tubes.red.dabs") == 499
  })
}
