// What the coach learns about her paints, and when it forgets.
import server/scenarios
import ../main { with_server }
import ./atelier { earths_student }

with scenarios

const nothing_learned = [(1.0, 0); 3]

test "deleting a match with a mistyped step forgets it, but doesn't return its paint" {
  with_server(() => {
    ann = earths_student("ann")
    bowl = ann.begin(`{"white":40,"ochre":16}`)
    _ = bowl.measure([0.395, 0.662, 0.778])
    bowl.add(`{"red":70}`)
    expect bowl.measure([0.345, 0.516, 0.769]).text_at("advice.action") == "matched"
    expect ann.strength("red") == 0.218

    expect bowl.delete().status() == 204
    expect bowl.saved_recipe().status() == 404
    expect ann.client.get("/recipes").int_at("items.size") == 0
    expect ann.dabs_left() == [160, 84, 30] and ann.learned() == nothing_learned
  })
}

test "an undo doesn't bring back strengths that she has had forgotten" {
  with_server(() => {
    ann = earths_student("ann")
    bowl = ann.begin(`{"white":40,"ochre":16,"red":7}`)
    _ = bowl.measure([0.277, 0.374, 0.753])
    expect ann.strength("red") == 2.171

    expect ann.forget_strengths().status() == 204
    bowl.add(`{"white":1}`)
    expect bowl.undo().status() == 200 and ann.learned() == nothing_learned
  })
}
