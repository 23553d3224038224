// These tests cover every route at once: who may call it, and what it lets others see. The scenes
// about each topic are in scenes/, and their helpers are in scenes/atelier.tests.
import server/access_test { Customer }
import server/request_search
import server/scenarios { anonymous, day, wait }
import server/two_worlds
import ./samples { flesh }
import ./scenes/atelier { log_in, sign_up, zorn_kit, zorn_lesson }

with scenarios

// Runs a scene against the real server, which has one teacher.
pub fn with_server(scene: fn()) {
  settings = ["TEACHER_NAME=teacher", "TEACHER_PASSWORD=teacher password"]
  scenarios.run(main, settings: settings, scene)
}

// Creates one student, and sends the requests that the generated tests couldn't make up.
fn set_up_customer(name: Str) -> Customer {
  teacher = log_in("teacher")
  student = zorn_lesson(teacher).enroll(name, zorn_kit)
  spare = log_in(name)
  bowl = student.begin(`{"white":20}`)
  _ = bowl.step(`{"keep_mg":3000,"add":{"ochre":2}}`)
  bowl.add(`{"red":20}`)
  _ = bowl.undo()
  _ = bowl.measure([0.5, 0.7, 0.8])
  _ = student.begin(`{"white":5}`, need_mg: 5_000)
  _ = student.begin(`{"white":10,"ochre":4,"red":2}`).measure(flesh().color)
  Customer {
    people: [student.client],
    staff: [teacher],
    staff_only: ["POST DELETE /palettes/*"],
    leavers: [(spare, spare.new_request("POST", "/logout", ""))],
  }
}

test "each route keeps students apart" {
  set_time_limit(5m)

  // Every student may use any of the teacher's palettes and targets.
  access_test.run(with_server, set_up_customer, [
    :shared("GET /palettes/*"),
    :shared_input("/kits/*", "palette"),
    :shared_input("POST /mixtures", "palette"),
    :shared_input("POST /mixtures", "target"),
  ])
}

// This sends thousands of generated requests, and fails if one breaks a rule in state.stet, causes
// a panic or gets a 500.
test "no sequence of requests breaks a rule" (seed: request_search.Seed) {
  request_search.run(with_server, seed, set_up_customer)
}

type Secret = measurement | kit | mixture | step | undo

// This runs in two worlds, and Ann makes her secret request in only one. Then the others try every
// route, and the test fails if they're sent anything different.
test "nobody else can tell what Ann has stocked, mixed or measured" {
  set_time_limit(5m)
  secret = each(Secret.all)
  two_worlds.run(with_server, worlds => {
    teacher = log_in("teacher")
    lesson = zorn_lesson(teacher)
    (ann, bo) = (lesson.enroll("ann", zorn_kit), lesson.enroll("bo", zorn_kit))
    (anns, bos) = (ann.begin(`{"white":10,"red":1}`), bo.begin(`{"white":10,"red":1}`))
    outsiders = [bo.client, teacher, anonymous()]

    // A server's first idempotency key changes the random tokens that follow, so both worlds get
    // one.
    _ = anns.add_red(1)
    _ = worlds.secretly(owner: ann.client, outsiders: outsiders, () => match secret {
      :measurement => anns.measure(flesh().color)
      :kit => ann.put_kit(zorn_kit.replace("500", "7"))
      :mixture => ann.post_mixture(`{"ochre":3}`)
      :step => anns.add_red(0)
      :undo => anns.undo()
    })

    // The test can't make up these requests by itself.
    for outsider in outsiders {
      _ = anns.used_by(outsider).measure(flesh().color)
      _ = anns.used_by(outsider).undo()
    }

    _ = bos.add_red(2)
    _ = bos.undo()
    _ = bos.measure([0.5, 0.5, 0.8])
  })
}

test "an old session needs the password to delete the account" {
  with_server(() => {
    ann = sign_up("ann")
    wait(day)
    expect ann.delete("/me").status() == 403
    expect ann.call("DELETE", "/me", `{"password":"ann password"}`).status() == 204
  })
}
