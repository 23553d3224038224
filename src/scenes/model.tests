// Drawn runs of requests, compared with a plain account of each kit and mixture.
import json
import server/scenarios { power_loss, start }
import ../main { with_server }
import ./atelier { Bowl, log_in, sign_up, Student, zorn_lesson }

with scenarios

// Ann has a kit for each of two palettes, and Bo has one for the first.
type Desk = ann | anns_other | bo
type Few = Int where 0 <= it <= 4

// Each action on a mixture is for the desk's newest or, with `is_oldest`, its oldest.
data Pick { desk: Desk, is_oldest: Bool }

type Action =
  | restock(desk: Desk, dabs: Few, is_heavy: Bool)
  | begin(desk: Desk, reds: Few)
  | step(pick: Pick, keep_tens: Few?, reds: Few)
  | undo(pick: Pick)
  | measure(pick: Pick, is_match: Bool)
  | delete(pick: Pick)
  | forget_strengths(desk: Desk)
  | power_loss

type Actions = List<Action> where it.size <= 20

// A step that she may take back, and what the mixture weighed before it.
data ModelStep { reds: Int, dab_mg: Int, before_mg: Int }

// `added` has each step's `add`, as it's sent.
data ModelMixture {
  bowl: Bowl,
  added: List<Text> = [],
  later_steps: List<ModelStep> = [],
  in_bowl_mg: Int = 0,
  is_measured: Bool = false,
  is_matched: Bool = false,
}

// What one student has done with one palette, of which she only uses the red.
data ModelDesk {
  student: Student,
  dabs: Int = 0,
  dab_mg: Int = 0,
  mixtures: List<ModelMixture> = [],
}

fn ModelDesk.restock(edit self, dabs: Int, dab_mg: Int) {
  red = json.object().put("dabs", dabs).put("dab_mg", dab_mg)
  body = json.object().put("spoonful_mg", 10).object("tubes", json.object().object("red", red))
  expect @student.put_kit(body.finish()).status() == 200
  (@dabs, @dab_mg) = (dabs, dab_mg)
}

fn ModelDesk.add_reds(edit self, at: Size, reds: Int) {
  @dabs -= reds
  edit mixed = @mixtures[at]
  mixed.added.push(
    if reds == 0 { "\{}" } else { "\{\"red\":\{\"dabs\":{reds},\"dab_mg\":{@dab_mg}}}" }
  )
  mixed.in_bowl_mg += reds * @dab_mg
  mixed.is_measured = false
}

fn ModelDesk.begin(edit self, reds: Int) {
  reply = @student.post_mixture(json.object().put("red", reds).finish())
  expect reply.status() == if reds == 0 { 400 } else if reds > @dabs { 409 } else { 201 }
  if reply.status() != 201 { return }
  @mixtures.push(ModelMixture { bowl: @student.bowl_of(reply) })
  @add_reds(@mixtures.size - 1, reds)
}

fn ModelDesk.step(edit self, at: Size, keep_mg: Int?, reds: Int) {
  mixed = @mixtures[at]
  var body = json.object().object("add", json.object().put("red", reds))
  if keep_mg is some(mg) { body = body.put("keep_mg", mg) }
  status = mixed.bowl.step(body.finish()).status()
  is_impossible =
    mixed.is_matched or (keep_mg is some(mg) and mg >= mixed.in_bowl_mg) or reds > @dabs
  lacks_a_dab = reds == 0 and (keep_mg is none or keep_mg == 0)
  expect status == if is_impossible { 409 } else if lacks_a_dab { 400 } else { 201 }
  if status != 201 { return }
  @mixtures[at].later_steps.push(ModelStep { reds, dab_mg: @dab_mg, before_mg: mixed.in_bowl_mg })
  if keep_mg is some(mg) { @mixtures[at].in_bowl_mg = mg }
  @add_reds(at, reds)
}

fn ModelDesk.undo(edit self, at: Size) {
  edit mixed = @mixtures[at]
  is_possible = not mixed.is_matched
    and mixed.later_steps.last() is some(last)
    and (last.reds == 0 or last.dab_mg == @dab_mg)
  expect mixed.bowl.undo().status() == if is_possible { 200 } else { 409 }
  if not is_possible { return }
  step = mixed.later_steps.remove(mixed.later_steps.size - 1)
  _ = mixed.added.pop()
  @dabs += step.reds
  mixed.in_bowl_mg = step.before_mg
  mixed.is_measured = false
}

fn ModelDesk.measure(edit self, at: Size, is_match: Bool) {
  edit mixed = @mixtures[at]
  color: List<F64> = if is_match { [0.34, 0.51, 0.77] } else { [0.03, 0.04, 0.57] }
  expect mixed.bowl.measure(color).status() == if mixed.is_matched { 409 } else { 201 }
  mixed.is_measured = true
  mixed.is_matched = mixed.is_matched or is_match
}

fn ModelDesk.expect_agreement(self) {
  expect @student.kit().int_at("tubes.red.dabs") == @dabs
  (listed, saved) = (@student.client.get("/mixtures"), @student.client.get("/recipes"))
  for mixed in @mixtures {
    shown = mixed.bowl.show()
    expect shown.json_at("recipe.weight_mg") == "{mixed.in_bowl_mg}.000"
    expect shown.int_at("recipe.steps.size") == mixed.added.size
    for at, added in mixed.added { expect shown.json_at("recipe.steps.{at}.add") == added }
    expect shown.contains("measured_at") == mixed.is_measured
    expect shown.json_at("is_matched") == "{mixed.is_matched}"
    expect listed.contains(mixed.bowl.id) and saved.contains(mixed.bowl.id) == mixed.is_matched
    expect mixed.bowl.saved_recipe().status() == if mixed.is_matched { 200 } else { 404 }
  }
}

fn Pick.position(self, desks: [ModelDesk]) -> Size? {
  newest = try Size.of(desks[Int(@desk)].mixtures.size - 1)
  if @is_oldest { 0 } else { newest }
}

test "the server agrees with a plain account of each kit and mixture" (actions: Actions) {
  set_time_limit(120s)
  with_server(() => {
    (teacher, ann, bo) = (log_in("teacher"), sign_up("ann"), sign_up("bo"))
    (first, second) = (zorn_lesson(teacher), zorn_lesson(teacher))
    var desks = [(ann, first), (ann, second), (bo, first)].map(((client, lesson)) => ModelDesk {
      student: Student { client, lesson },
    })

    for edit desk in desks {
      desk.restock(8, 10)
      desk.begin(2)
    }

    for action in actions {
      match action {
        :restock(desk, dabs, is_heavy) =>
          desks[Int(desk)].restock(dabs, if is_heavy { 25 } else { 10 })
        :begin(desk, reds) => desks[Int(desk)].begin(reds)
        :step(pick, keep_tens, reds) => if pick.position(desks) is some(at) {
          desks[Int(pick.desk)].step(at, keep_tens.map(tens => 10 * tens), reds)
        }
        :undo(pick) => if pick.position(desks) is some(at) { desks[Int(pick.desk)].undo(at) }
        :measure(pick, is_match) => if pick.position(desks) is some(at) {
          desks[Int(pick.desk)].measure(at, is_match)
        }
        :delete(pick) => if pick.position(desks) is some(at) {
          gone = desks[Int(pick.desk)].mixtures.remove(at)
          expect gone.bowl.delete().status() == 204
        }
        :forget_strengths(desk) => {
          expect desks[Int(desk)].student.forget_strengths().status() == 204
        }
        :power_loss => {
          power_loss()
          start([])
        }
      }

      for desk in desks { desk.expect_agreement() }
      expect ann.get("/mixtures").int_at("items.size")
        == desks[0].mixtures.size + desks[1].mixtures.size
      expect bo.get("/mixtures").int_at("items.size") == desks[2].mixtures.size
    }
  })
}
