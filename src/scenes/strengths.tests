// What the coach learns about her paints, and when it forgets.
import server/scenarios
import ../main { with_server }
import ./atelier { earths_kit, earths_student, Student, zorn_kit, zorn_student }

with scenarios

const nothing_learned = [(1.0, 0); 3]

// The color of 40 white, 16 ochre and 7 red, for each strength of her red.
const teachers_red = [0.345, 0.516, 0.769]
const fivefold_red = [0.236, 0.311, 0.74]
const eightfold_red = [0.194, 0.248, 0.723]

// Measures three mixtures of the same dabs, of which one disagrees. Returns her red's strength.
fn Student.measure_three(self, two: [F64], one: [F64], odd_one: Int) -> F64 {
  for turn in 0..3 {
    color = if turn == odd_one { one } else { two }
    expect @begin(`{"white":40,"ochre":16,"red":7}`).measure(color).status() == 201
  }

  @strength("red")
}

test "a student's measurements revise her own strengths, until she has them forgotten" {
  with_server(() => {
    ann = zorn_student("ann")
    bo = ann.lesson.enroll("bo", zorn_kit)
    bowl = ann.begin(`{"white":10,"black":5}`)

    // The teacher's paints would reflect about 0.49.
    _ = bowl.measure([0.37, 0.37, 0.36])
    expect ann.strength("black") / ann.strength("white") > 1.9
    expect bo.strength("black") == 1.0

    // Restocking keeps what's been learned.
    expect ann.put_kit(zorn_kit).int_at("tubes.black.measurements") == 1
    expect ann.forget_strengths().status() == 204
    expect ann.strength("black") == 1.0

    _ = bowl.measure([0.37, 0.37, 0.36])
    expect ann.strength("black") > 1.0
    _ = bowl.delete()
    expect ann.strength("black") == 1.0
  })
}

test "deleting a match with a mistyped step forgets it, but doesn't return its paint" {
  with_server(() => {
    ann = earths_student("ann")
    bowl = ann.begin(`{"white":40,"ochre":16}`)
    _ = bowl.measure([0.395, 0.662, 0.778])
    bowl.add(`{"red":70}`)
    expect bowl.measure([0.345, 0.516, 0.769]).text_at("advice.action") == "matched"
    expect ann.strength("red") == 0.218

    expect bowl.delete().status() == 204
    expect bowl.saved_recipe().status() == 404
    expect ann.client.get("/recipes").int_at("items.size") == 0
    expect ann.dabs_left() == [160, 84, 30] and ann.learned() == nothing_learned
  })
}

test "an undo doesn't bring back strengths that she has had forgotten" {
  with_server(() => {
    ann = earths_student("ann")
    bowl = ann.begin(`{"white":40,"ochre":16,"red":7}`)
    _ = bowl.measure([0.277, 0.374, 0.753])
    expect ann.strength("red") == 2.171

    expect ann.forget_strengths().status() == 204
    bowl.add(`{"white":1}`)
    expect bowl.undo().status() == 200 and ann.learned() == nothing_learned
  })
}

test "deleting a mixture doesn't lose the measurements that mistaken steps pushed out" {
  set_time_limit(120s)
  with_server(() => {
    ann = earths_student("ann")
    _ = ann.put_kit(earths_kit(10_000, 10_000, 10_000))
    for _ in 0..3 {
      _ = ann.begin(`{"white":40,"ochre":16,"red":7}`).measure([0.277, 0.374, 0.753])
    }

    for _ in 0..57 {
      _ = ann.begin(`{"white":40,"ochre":16}`).measure([0.395, 0.662, 0.778])
    }

    before = ann.learned()
    expect before[2] == (2.138, 3)

    unmeasured = ann.begin(`{"white":1}`)
    for takes_steps_back in [true, false] {
      mistaken = ann.begin(`{"white":40,"ochre":16}`)
      for _ in 0..3 {
        mistaken.add(`{"red":70}`)
        expect mistaken.measure([0.277, 0.374, 0.753]).status() == 201
      }

      deleted = if takes_steps_back { unmeasured } else { mistaken }
      expect deleted.delete().status() == 204
      if takes_steps_back {
        for _ in 0..3 { _ = mistaken.undo() }
      }

      expect ann.learned() == before
    }
  })
}

test "two measurements of a strong red outweigh a bad swatch, so she isn't told to overshoot" {
  odd_one = each(0..3)
  with_server(() => {
    ann = earths_student("ann")
    expect 2.8 <= ann.measure_three(fivefold_red, teachers_red, odd_one) <= 3.0
    fourth = ann.begin(`{"white":40,"ochre":16}`).measure([0.395, 0.662, 0.778])
    expect 1 <= fourth.int_at("advice.suggestion.step.add.red") <= 3
  })
}

test "two measurements outweigh one if her red is stronger still, or is the teacher's" {
  odd_one = each(0..3)
  with_server(() => {
    (ann, bo) = (earths_student("ann"), earths_student("bo"))
    expect 3.8 <= ann.measure_three(eightfold_red, teachers_red, odd_one) <= 4.1
    expect 0.95 <= bo.measure_three(teachers_red, fivefold_red, odd_one) <= 1.05
  })
}
