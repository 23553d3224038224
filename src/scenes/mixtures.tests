// Beginning a mixture, recording its steps, and saving its recipe.
import server/scenarios
import ../main { with_server }
import ./atelier { earths_kit, earths_student }

with scenarios

test "at 200 steps she's out of steps, until she takes one back" {
  with_server(() => {
    ann = earths_student("ann")
    _ = ann.put_kit(earths_kit(1_000, 1_000, 1_000))
    bowl = ann.begin(`{"white":1}`)
    for _ in 0..199 { bowl.add(`{"white":1}`) }
    refused = bowl.step(`{"add":{"white":1}}`)
    expect refused.status() == 409 and refused.text_at("error") == "too_many_steps"

    white = [0.868, 0.905, 0.905]
    expect bowl.measure(white).text_at("advice.action") == "out_of_steps"
    expect bowl.undo().status() == 200
    expect bowl.measure(white).text_at("advice.action") == "add" and ann.dabs_left()[0] == 801
  })
}

test "a list comes in pages, with a limit of 1 to 200" {
  with_server(() => {
    ann = earths_student("ann")
    ids = List.filled_by(3, _ => ann.begin(`{"white":1}`).id)
    first = ann.client.get("/mixtures?limit=2")
    second = ann.client.get("/mixtures?limit=2&from={first.text_at("next")}")
    expect first.int_at("items.size") == 2 and second.int_at("items.size") == 1
    expect second.json_at("next") == "null"
    expect ids.all(id => first.json_at("items").contains(id) != second.contains(id))

    for (limit, status) in [(0, 400), (1, 200), (200, 200), (201, 400)] {
      expect ann.client.get("/mixtures?limit={limit}").status() == status
    }
  })
}
