// Beginning a mixture, recording its steps, and saving its recipe.
import tasks
import server/scenarios { power_loss, start }
import ../main { with_server }
import ../samples { flesh }
import ./atelier {
  earths_kit, earths_student, log_in, sign_up, Student, zorn_kit, zorn_lesson, zorn_student,
}

with scenarios

test "a mixture's recipe shows every addition and every portion set aside" {
  with_server(() => {
    ann = zorn_student("ann")
    bowl = ann.begin(`{"white":10,"ochre":10}`)
    expect bowl.step(`{"keep_mg":1000,"add":{"red":2}}`).status() == 201

    // Other dabs from now on don't change what was recorded.
    expect ann.kit().int_at("tubes.red.dabs") == 498
    _ = ann.put_kit(zorn_kit.replace("50}", "70}"))
    shown = bowl.show()
    expect shown.json_at("recipe.weight_mg") == "1100.000"
    expect shown.json_at("recipe.paints.white")
      == `{"added_mg":2000.000,"set_aside_mg":1333.334,"in_mixture_mg":666.666}`
    expect shown.json_at("recipe.steps.1.set_aside_mg") == `{"white":1333.334,"ochre":666.666}`
    expect shown.json_at("recipe.steps.1.add") == `{"red":{"dabs":2,"dab_mg":50}}`

    expect ann.client.get("/mixtures").text_at("items.0.target") == "flesh"
    expect bowl.delete().status() == 204
    expect bowl.show().status() == 404
  })
}

test "a step that couldn't have been made is refused, and changes nothing" {
  with_server(() => {
    ann = Student { client: sign_up("ann"), lesson: zorn_lesson(log_in("teacher")) }
    expect ann.post_mixture(`{"white":1}`).text_at("error") == "no_kit"
    _ = ann.put_kit(zorn_kit)
    bowl = ann.begin(`{"white":10}`)
    before = (bowl.show().body, ann.kit().body)
    expect ann.post_mixture(`{"white":0}`).status() == 400
    for (step, status) in [
      (`{}`, 400),
      (`{"add":{"red":1.5}}`, 400),
      (`{"add":{"red":-1}}`, 400),
      (`{"add":{"umber":1}}`, 400),
      (`{"keep_mg":0}`, 400),
      (`{"keep_mg":0,"add":{"red":0}}`, 400),
      (`{"keep_mg":-1,"add":{"red":1}}`, 400),
      (`{"keep_mg":0,"add":{"white":491}}`, 409),
      (`{"keep_mg":2000}`, 409),
      (`{"keep_mg":100,"add":{"red":1,"white":491}}`, 409),
    ] {
      expect bowl.step(step).status() == status
    }

    expect (bowl.show().body, ann.kit().body) == before
  })
}

test "a clean start sets everything aside, and keeps the recipe and what's been learned" {
  with_server(() => {
    ann = zorn_student("ann")
    bowl = ann.begin(`{"white":10,"black":5}`)
    _ = bowl.measure([0.37, 0.37, 0.36])
    learned = ann.strength("black")

    clean = bowl.step(`{"keep_mg":0,"add":{"white":1}}`)
    expect clean.status() == 201 and clean.json_at("recipe.weight_mg") == "200.000"
    expect clean.int_at("recipe.steps.1.keep_mg") == 0
    expect clean.json_at("recipe.steps.1.set_aside_mg") == `{"white":2000.000,"black":100.000}`
    expect clean.json_at("recipe.paints.black")
      == `{"added_mg":100.000,"set_aside_mg":100.000,"in_mixture_mg":0.000}`

    expect bowl.advice().text_at("action") == "measure"
    _ = bowl.measure([0.87, 0.9, 0.9])
    expect learned > 1.0 and ann.strength("black") == learned
  })
}

test "only a measurement confirms a match, and then the recipe is saved for good" {
  with_server(() => {
    ann = zorn_student("ann")
    bowl = ann.begin(`{"white":10,"ochre":4}`)
    expect bowl.measure([0.34, 0.51]).status() == 400
    expect bowl.measure([0.34, 0.51, 1.01]).status() == 400
    expect bowl.measure([0.37, 0.65, 0.77]).json_at("is_matched") == "false"

    // These are the right amounts, but nobody has measured them yet.
    expect not bowl.step(`{"add":{"red":2}}`).contains("measured_at")
    expect bowl.saved_recipe().status() == 404
    expect ann.client.get("/recipes").int_at("items.size") == 0
    expect bowl.measure(flesh().color).json_at("is_matched") == "true"

    saved = bowl.saved_recipe()
    expect saved.json_at("confirmed_by.distance") == "0.00"
    expect bowl.step(`{"add":{"red":2}}`).text_at("error") == "matched"
    target = "/palettes/{ann.lesson.palette}/targets/{ann.lesson.target}"
    expect log_in("teacher").delete(target).status() == 204
    power_loss()
    start([])
    expect bowl.saved_recipe().body == saved.body
    expect ann.client.get("/recipes").int_at("items.size") == 1
  })
}

// No claim covers this, since a stored rule can't tell a lost dab from a restock.
test "measuring, forgetting strengths and deleting a mixture leave every tube as it was" {
  with_server(() => {
    ann = zorn_student("ann")
    bowl = ann.begin(`{"white":10,"ochre":3,"red":2,"black":1}`)
    before = ann.kit().body
    expect bowl.measure([0.3, 0.4, 0.6]).status() == 201
    expect ann.forget_strengths().status() == 204
    expect bowl.measure(flesh().color).status() == 201
    expect bowl.delete().status() == 204
    expect ann.kit().body == before
  })
}

test "at 200 steps she's out of steps, until she takes one back" {
  with_server(() => {
    ann = earths_student("ann")
    _ = ann.put_kit(earths_kit(1_000, 1_000, 1_000))
    bowl = ann.begin(`{"white":1}`)
    for _ in 0..199 { bowl.add(`{"white":1}`) }
    refused = bowl.step(`{"add":{"white":1}}`)
    expect refused.status() == 409 and refused.text_at("error") == "too_many_steps"

    white = [0.868, 0.905, 0.905]
    expect bowl.measure(white).text_at("advice.action") == "out_of_steps"
    expect bowl.undo().status() == 200
    expect bowl.measure(white).text_at("advice.action") == "add" and ann.dabs_left()[0] == 801
  })
}

test "a list comes in pages, with a limit of 1 to 200" {
  with_server(() => {
    ann = earths_student("ann")
    ids = List.filled_by(3, _ => ann.begin(`{"white":1}`).id)
    first = ann.client.get("/mixtures?limit=2")
    second = ann.client.get("/mixtures?limit=2&from={first.text_at("next")}")
    expect first.int_at("items.size") == 2 and second.int_at("items.size") == 1
    expect second.json_at("next") == "null"
    expect ids.all(id => first.json_at("items").contains(id) != second.contains(id))

    for (limit, status) in [(0, 400), (1, 200), (200, 200), (201, 400)] {
      expect ann.client.get("/mixtures?limit={limit}").status() == status
    }
  })
}

test "two mixtures can't both have the last of a paint" {
  with_server(() => {
    ann = zorn_student("ann")
    bowls = [ann.begin(`{"white":1}`), ann.begin(`{"white":1}`)]
    statuses = simulate(only: [], () => {
      tasks.map_index(2, i => bowls[i].step(`{"add":{"red":300}}`).status())
    })

    expect statuses.sorted() == [201, 409]
    expect ann.kit().int_at("tubes.red.dabs") == 200
  })
}

test "when a match and a step race, the recipe is the one that was confirmed" {
  with_server(() => {
    bowl = zorn_student("ann").begin(`{"white":10}`)
    replies = simulate(only: [], () => {
      tasks.map_index(2, i => if i == 0 { bowl.measure(flesh().color) } else { bowl.add_red(0) })
    })

    saved = bowl.saved_recipe()
    expect saved.json_at("recipe") == replies[0].json_at("recipe")
    expect saved.int_at("recipe.steps.size") == if replies[1].status() == 201 { 2 } else { 1 }
  })
}

// This runs many times, each with a different crash, power loss or disk fault.
test "whatever fails, a step is kept once it's acknowledged, and a retry doesn't count it twice" {
  set_time_limit(120s)
  with_server(() => {
    ann = zorn_student("ann")
    bowl = ann.begin(`{"white":10}`)
    replies = simulate(() => tasks.map_index(3, key => bowl.add_red(key)))
    saved = bowl.show().int_at("recipe.steps.size") - 1
    expect saved >= replies.count(reply => reply.end is :status(201))
    expect ann.kit().int_at("tubes.red.dabs") == 500 - saved

    for key in 0..3 { expect bowl.add_red(key).status() == 201 }
    expect bowl.show().int_at("recipe.steps.size") == 4
    expect ann.kit().int_at("tubes.red.dabs") == 497
  })
}
