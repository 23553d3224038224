// These tests run the real server on a simulated network, disk and clock.
import json
import tasks
import server/access_test { Customer }
import server/request_search
import server/scenarios {
  Reply, TestClient, anonymous, as_user, day, kill, power_loss, start, wait,
}
import server/two_worlds
import ./samples { earths, flesh, zorn }

pub fn with_server(scene: fn()) {
  settings = ["TEACHER_NAME=teacher", "TEACHER_PASSWORD=teacher password"]
  scenarios.run(main, settings: settings, scene)
}

fn sign_up(name: Str) -> TestClient {
  as_user(name).with_login(anonymous().post("/join", "name={name}&password={name}+password", :form))
}

fn log_in(name: Str) -> TestClient {
  as_user(name)
    .with_login(anonymous().post("/login", "name={name}&password={name}+password", :form))
}

const kit_json = """
  \{"spoonful_mg": 2000, "tubes": \{
    "white": \{"dabs": 500, "dab_mg": 200}, "ochre": \{"dabs": 500, "dab_mg": 100},
    "red": \{"dabs": 500, "dab_mg": 50}, "black": \{"dabs": 500, "dab_mg": 20}}}
  """

// The ids of Zorn's palette and of a target in it.
data Lesson { palette: Text, target: Text }

fn set_lesson(teacher: TestClient) -> Lesson {
  palette = teacher.post("/palettes", json.encode(zorn())).text_at("id")
  target = teacher.post("/palettes/{palette}/targets", json.encode(flesh())).text_at("id")
  Lesson { palette, target }
}

fn Lesson.kit(self) -> Text { "/kits/{@palette}" }

fn Lesson.start(self, student: TestClient, add: Str) -> Reply {
  student.post("/mixtures", "\{\"palette\":\"{@palette}\",\"target\":\"{@target}\",\"add\":{add}}")
}

// Gives the student a full kit, and returns the path of her new mixture.
fn Lesson.begin(self, student: TestClient, add: Str) -> Text {
  _ = student.put(@kit(), kit_json)
  "/mixtures/" + @start(student, add).text_at("id")
}

fn add_red(student: TestClient, mixture: Str, key: Int) -> Reply {
  student.with_header("idempotency-key", "key-{key}").post("{mixture}/steps", `{"add":{"red":1}}`)
}

fn measure(student: TestClient, mixture: Str, color: [F64]) -> Reply {
  student.post("{mixture}/measurements", json.object().put("color", color).finish())
}

// `need_mg` is sent as it's written.
fn Lesson.start_needing(self, student: TestClient, need_mg: Str, add: Str) -> Reply {
  @start(student, "{add},\"need_mg\":{need_mg}")
}

fn undo(student: TestClient, mixture: Str) -> Reply { student.post("{mixture}/undo", "") }

// Ann has a kit for each of two palettes, and Bo has one for the first.
type Desk = ann | anns_other | bo
type Few = Int where 0 <= it <= 4

// Each action on a mixture is for the desk's newest or, with `is_oldest`, its oldest.
data Pick { desk: Desk, is_oldest: Bool }

type Action =
  | restock(desk: Desk, dabs: Few, is_heavy: Bool)
  | begin(desk: Desk, reds: Few)
  | step(pick: Pick, keep_tens: Few?, reds: Few)
  | undo(pick: Pick)
  | measure(pick: Pick, is_match: Bool)
  | delete(pick: Pick)
  | forget_strengths(desk: Desk)
  | power_loss

type Actions = List<Action> where it.size <= 20

// A step that she may take back, and what the mixture weighed before it.
data ModelStep { reds: Int, dab_mg: Int, before_mg: Int }

// `added` has each step's `add`, as it's sent.
data ModelMixture {
  id: Text,
  added: List<Text> = [],
  later_steps: List<ModelStep> = [],
  in_bowl_mg: Int = 0,
  is_measured: Bool = false,
  is_matched: Bool = false,
}

// What one student has done with one palette, of which she only uses the red.
data ModelDesk {
  student: TestClient,
  lesson: Lesson,
  dabs: Int = 0,
  dab_mg: Int = 0,
  mixtures: List<ModelMixture> = [],
}

fn ModelDesk.restock(edit self, dabs: Int, dab_mg: Int) {
  red = json.object().put("dabs", dabs).put("dab_mg", dab_mg)
  body = json.object().put("spoonful_mg", 10).object("tubes", json.object().object("red", red))
  expect @student.put(@lesson.kit(), body.finish()).status() == 200
  (@dabs, @dab_mg) = (dabs, dab_mg)
}

fn ModelDesk.add_reds(edit self, at: Size, reds: Int) {
  @dabs -= reds
  edit mixed = @mixtures[at]
  mixed.added.push(
    if reds == 0 { "\{}" } else { "\{\"red\":\{\"dabs\":{reds},\"dab_mg\":{@dab_mg}}}" }
  )
  mixed.in_bowl_mg += reds * @dab_mg
  mixed.is_measured = false
}

fn ModelDesk.begin(edit self, reds: Int) {
  reply = @lesson.start(@student, json.object().put("red", reds).finish())
  expect reply.status() == if reds == 0 { 400 } else if reds > @dabs { 409 } else { 201 }
  if reply.status() != 201 { return }
  @mixtures.push(ModelMixture { id: reply.text_at("id") })
  @add_reds(@mixtures.size - 1, reds)
}

fn ModelDesk.step(edit self, at: Size, keep_mg: Int?, reds: Int) {
  mixed = @mixtures[at]
  var body = json.object().object("add", json.object().put("red", reds))
  if keep_mg is some(mg) { body = body.put("keep_mg", mg) }
  status = @student.post("/mixtures/{mixed.id}/steps", body.finish()).status()
  is_impossible =
    mixed.is_matched or (keep_mg is some(mg) and mg >= mixed.in_bowl_mg) or reds > @dabs
  lacks_a_dab = reds == 0 and (keep_mg is none or keep_mg == 0)
  expect status == if is_impossible { 409 } else if lacks_a_dab { 400 } else { 201 }
  if status != 201 { return }
  @mixtures[at].later_steps.push(ModelStep { reds, dab_mg: @dab_mg, before_mg: mixed.in_bowl_mg })
  if keep_mg is some(mg) { @mixtures[at].in_bowl_mg = mg }
  @add_reds(at, reds)
}

fn ModelDesk.undo(edit self, at: Size) {
  edit mixed = @mixtures[at]
  is_possible = not mixed.is_matched
    and mixed.later_steps.last() is some(last)
    and (last.reds == 0 or last.dab_mg == @dab_mg)
  expect undo(@student, "/mixtures/{mixed.id}").status() == if is_possible { 200 } else { 409 }
  if not is_possible { return }
  step = mixed.later_steps.remove(mixed.later_steps.size - 1)
  _ = mixed.added.pop()
  @dabs += step.reds
  mixed.in_bowl_mg = step.before_mg
  mixed.is_measured = false
}

fn ModelDesk.measure(edit self, at: Size, is_match: Bool) {
  edit mixed = @mixtures[at]
  color: List<F64> = if is_match { [0.34, 0.51, 0.77] } else { [0.03, 0.04, 0.57] }
  expect measure(@student, "/mixtures/{mixed.id}", color).status()
    == if mixed.is_matched { 409 } else { 201 }
  mixed.is_measured = true
  mixed.is_matched = mixed.is_matched or is_match
}

fn ModelDesk.expect_agreement(self) {
  expect @student.get(@lesson.kit()).int_at("tubes.red.dabs") == @dabs
  (listed, saved) = (@student.get("/mixtures"), @student.get("/recipes"))
  for mixed in @mixtures {
    shown = @student.get("/mixtures/{mixed.id}")
    expect shown.json_at("recipe.weight_mg") == "{mixed.in_bowl_mg}.000"
    expect shown.int_at("recipe.steps.size") == mixed.added.size
    for at, added in mixed.added { expect shown.json_at("recipe.steps.{at}.add") == added }
    expect shown.contains("measured_at") == mixed.is_measured
    expect shown.json_at("is_matched") == "{mixed.is_matched}"
    expect listed.contains(mixed.id) and saved.contains(mixed.id) == mixed.is_matched
    expect @student.get("/recipes/{mixed.id}").status() == if mixed.is_matched { 200 } else { 404 }
  }
}

fn Pick.position(self, desks: [ModelDesk]) -> Size? {
  newest = try Size.of(desks[Int(@desk)].mixtures.size - 1)
  if @is_oldest { 0 } else { newest }
}

test "the server agrees with a plain account of each kit and mixture" (actions: Actions)
    with scenarios {
  set_time_limit(120s)
  with_server(() => {
    (teacher, ann, bo) = (log_in("teacher"), sign_up("ann"), sign_up("bo"))
    (first, second) = (set_lesson(teacher), set_lesson(teacher))
    var desks = [(ann, first), (ann, second), (bo, first)].map(((student, lesson)) => ModelDesk {
      student,
      lesson,
    })

    for edit desk in desks {
      desk.restock(8, 10)
      desk.begin(2)
    }

    for action in actions {
      match action {
        :restock(desk, dabs, is_heavy) =>
          desks[Int(desk)].restock(dabs, if is_heavy { 25 } else { 10 })
        :begin(desk, reds) => desks[Int(desk)].begin(reds)
        :step(pick, keep_tens, reds) => if pick.position(desks) is some(at) {
          desks[Int(pick.desk)].step(at, keep_tens.map(tens => 10 * tens), reds)
        }
        :undo(pick) => if pick.position(desks) is some(at) { desks[Int(pick.desk)].undo(at) }
        :measure(pick, is_match) => if pick.position(desks) is some(at) {
          desks[Int(pick.desk)].measure(at, is_match)
        }
        :delete(pick) => if pick.position(desks) is some(at) {
          edit desk = desks[Int(pick.desk)]
          gone = desk.mixtures.remove(at)
          expect desk.student.delete("/mixtures/{gone.id}").status() == 204
        }
        :forget_strengths(desk) => {
          ModelDesk { student, lesson, .. } = desks[Int(desk)]
          expect student.delete("{lesson.kit()}/strengths").status() == 204
        }
        :power_loss => {
          power_loss()
          start([])
        }
      }

      for desk in desks { desk.expect_agreement() }
      expect ann.get("/mixtures").int_at("items.size")
        == desks[0].mixtures.size + desks[1].mixtures.size
      expect bo.get("/mixtures").int_at("items.size") == desks[2].mixtures.size
    }
  })
}

// Creates one student, and sends the requests that the generated tests couldn't make up.
fn set_up_customer(name: Str) -> Customer {
  teacher = log_in("teacher")
  lesson = set_lesson(teacher)
  (student, spare) = (sign_up(name), log_in(name))
  mixture = lesson.begin(student, `{"white":20}`)
  _ = student.post("{mixture}/steps", `{"keep_mg":3000,"add":{"ochre":2}}`)
  _ = student.post("{mixture}/steps", `{"add":{"red":20}}`)
  _ = undo(student, mixture)
  _ = measure(student, mixture, [0.5, 0.7, 0.8])
  _ = lesson.start_needing(student, "5000", `{"white":5}`)
  _ = measure(student, lesson.begin(student, `{"white":10,"ochre":4,"red":2}`), flesh().color)
  Customer {
    people: [student],
    staff: [teacher],
    staff_only: ["POST DELETE /palettes/*"],
    leavers: [(spare, spare.new_request("POST", "/logout", ""))],
  }
}

test "each route keeps students apart" with scenarios {
  set_time_limit(5m)

  // Every student may use any of the teacher's palettes and targets.
  access_test.run(with_server, set_up_customer, [
    :shared("GET /palettes/*"),
    :shared_input("/kits/*", "palette"),
    :shared_input("POST /mixtures", "palette"),
    :shared_input("POST /mixtures", "target"),
  ])
}

// This sends thousands of generated requests, and fails if one breaks a rule in state.stet, causes
// a panic or gets a 500.
test "no sequence of requests breaks a rule" (seed: request_search.Seed) with scenarios {
  request_search.run(with_server, seed, set_up_customer)
}

type Secret = measurement | kit | mixture | step | undo

// This runs in two worlds, and Ann makes her secret request in only one. Then the others try every
// route, and the test fails if they're sent anything different.
test "nobody else can tell what Ann has stocked, mixed or measured" with scenarios {
  set_time_limit(5m)
  secret = each(Secret.all)
  two_worlds.run(with_server, worlds => {
    (teacher, ann, bo) = (log_in("teacher"), sign_up("ann"), sign_up("bo"))
    lesson = set_lesson(teacher)
    mixture = lesson.begin(ann, `{"white":10,"red":1}`)
    bos = lesson.begin(bo, `{"white":10,"red":1}`)

    // A server's first idempotency key changes the random tokens that follow, so both worlds get
    // one.
    _ = add_red(ann, mixture, 1)
    _ = worlds.secretly(owner: ann, outsiders: [bo, teacher, anonymous()], () => match secret {
      :measurement => measure(ann, mixture, flesh().color)
      :kit => ann.put(lesson.kit(), kit_json.replace("500", "7"))
      :mixture => lesson.start(ann, `{"ochre":3}`)
      :step => add_red(ann, mixture, 0)
      :undo => undo(ann, mixture)
    })

    // The test can't make up these requests by itself.
    for outsider in [bo, teacher, anonymous()] {
      _ = measure(outsider, mixture, flesh().color)
      _ = undo(outsider, mixture)
    }

    _ = add_red(bo, bos, 2)
    _ = undo(bo, bos)
    _ = measure(bo, bos, [0.5, 0.5, 0.8])
  })
}

test "an old session needs the password to delete the account" with scenarios {
  with_server(() => {
    ann = sign_up("ann")
    wait(day)
    expect ann.delete("/me").status() == 403
    expect ann.call("DELETE", "/me", `{"password":"ann password"}`).status() == 204
  })
}
