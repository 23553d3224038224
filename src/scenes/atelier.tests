// The people in a scene, and the requests that they send. A scene runs the real server on a
// simulated network, disk and clock, and this folder has a file of scenes for each topic.
import json
import server/scenarios { Reply, TestClient, anonymous, as_user }
import ../color { Color }
import ../palette { Palette }
import ../samples { earths, flesh, zorn }
import ../target { Target }

pub fn sign_up(name: Str) -> TestClient { signed_in("/join", name) }

pub fn log_in(name: Str) -> TestClient { signed_in("/login", name) }

fn signed_in(path: Str, name: Str) -> TestClient {
  as_user(name).with_login(anonymous().post(path, "name={name}&password={name}+password", :form))
}

// The ids of a palette and of a target in it.
pub data Lesson { palette: Text, target: Text }

pub fn set_lesson(teacher: TestClient, paints: Palette, goal: Target) -> Lesson {
  palette = teacher.post("/palettes", json.encode(paints)).text_at("id")
  target = teacher.post("/palettes/{palette}/targets", json.encode(goal)).text_at("id")
  Lesson { palette, target }
}

// Someone who works on a lesson.
pub data Student { client: TestClient, lesson: Lesson }

// A new student, who has put this kit.
pub fn Lesson.enroll(self, name: Str, kit: Str) -> Student {
  student = Student { client: sign_up(name), lesson: self }
  expect student.put_kit(kit).status() == 200
  student
}

// The tubes and the spoonful of README.md's first lesson, with this many dabs in each tube.
pub fn earths_kit(white: Int = 200, ochre: Int = 100, red: Int = 100) -> Text {
  """
    \{"spoonful_mg": 2000, "tubes": \{"white": \{"dabs": {white}, "dab_mg": 200},
      "ochre": \{"dabs": {ochre}, "dab_mg": 100}, "red": \{"dabs": {red}, "dab_mg": 50}}}
    """
}

// A new student with the palette and the kit of README.md's first lesson.
pub fn earths_student(name: Str, goal: Color = flesh().color) -> Student {
  set_lesson(log_in("teacher"), earths(), Target { ..flesh(), color: goal })
    .enroll(name, earths_kit())
}

// 500 dabs of each of Zorn's paints.
pub const zorn_kit = """
  \{"spoonful_mg": 2000, "tubes": \{
    "white": \{"dabs": 500, "dab_mg": 200}, "ochre": \{"dabs": 500, "dab_mg": 100},
    "red": \{"dabs": 500, "dab_mg": 50}, "black": \{"dabs": 500, "dab_mg": 20}}}
  """

pub fn zorn_lesson(teacher: TestClient) -> Lesson { set_lesson(teacher, zorn(), flesh()) }

// A new student with Zorn's palette and that kit, whose target is flesh.
pub fn zorn_student(name: Str) -> Student { zorn_lesson(log_in("teacher")).enroll(name, zorn_kit) }

pub fn Student.kit_path(self) -> Text { "/kits/{@lesson.palette}" }

pub fn Student.kit(self) -> Reply { @client.get(@kit_path()) }

pub fn Student.put_kit(self, kit: Str) -> Reply { @client.put(@kit_path(), kit) }

pub fn Student.forget_strengths(self) -> Reply { @client.delete("{@kit_path()}/strengths") }

// Her dabs of white, ochre and red.
pub fn Student.dabs_left(self) -> List<Int> {
  kit = @kit()
  ["white", "ochre", "red"].map(paint => kit.int_at("tubes.{paint}.dabs"))
}

pub fn Student.strength(self, paint: Str) -> F64 {
  json.decode<F64>(@kit().json_at("tubes.{paint}.strength"))
}

// The strength of her white, ochre and red, and how many measurements each rests on.
pub fn Student.learned(self) -> List<(F64, Int)> {
  kit = @kit()
  ["white", "ochre", "red"].map(paint => {
    (@strength(paint), kit.int_at("tubes.{paint}.measurements"))
  })
}

// Asks for a new mixture, which may be refused. `add` and `need_mg` are JSON.
pub fn Student.post_mixture(self, add: Str, need_mg: Str? = none) -> Reply {
  var body = json.object().put("palette", @lesson.palette).put("target", @lesson.target)
  body = body.raw("add", add)
  if need_mg is some(mg) { body = body.raw("need_mg", mg) }
  @client.post("/mixtures", body.finish())
}

// The same, for a mixture that has to be accepted.
pub fn Student.begin(self, add: Str, need_mg: Int? = none) -> Bowl {
  amount = need_mg.map(mg => "{mg}")
  @bowl_of(@post_mixture(add, amount))
}

pub fn Student.bowl_of(self, mixture: Reply) -> Bowl {
  Bowl { client: @client, id: mixture.text_at("id") }
}

// A mixture on the server, and who is sending requests about it.
pub data Bowl { client: TestClient, id: Text }

pub fn Bowl.used_by(self, client: TestClient) -> Bowl { Bowl { ..self, client } }

pub fn Bowl.with_key(self, key: Str) -> Bowl {
  @used_by(@client.with_header("idempotency-key", key))
}

fn Bowl.path(self) -> Text { "/mixtures/{@id}" }

pub fn Bowl.show(self) -> Reply { @client.get(@path()) }

pub fn Bowl.advice(self) -> Reply { @client.get("{@path()}/advice") }

pub fn Bowl.saved_recipe(self) -> Reply { @client.get("/recipes/{@id}") }

pub fn Bowl.step(self, body: Str) -> Reply { @client.post("{@path()}/steps", body) }

// Records a step that only adds these dabs, and has to be accepted.
pub fn Bowl.add(self, dabs: Str) {
  expect @step(json.object().raw("add", dabs).finish()).status() == 201
}

// A step of one red, which is safe to retry with the same key.
pub fn Bowl.add_red(self, key: Int) -> Reply { @with_key("key-{key}").step(`{"add":{"red":1}}`) }

pub fn Bowl.measure(self, color: [F64]) -> Reply {
  @client.post("{@path()}/measurements", json.object().put("color", color).finish())
}

pub fn Bowl.undo(self) -> Reply { @client.post("{@path()}/undo", "") }

pub fn Bowl.delete(self) -> Reply { @client.delete(@path()) }
