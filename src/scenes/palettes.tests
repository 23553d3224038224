// The teacher's palettes and targets, and a student's kit of a palette's paints.
import json
import server/scenarios { anonymous, kill, start }
import ../main { with_server }
import ../samples { earths, zorn }
import ./atelier { log_in, sign_up, zorn_kit }

with scenarios

test "a teacher publishes a palette, which outlasts a crash and which students can read" {
  with_server(() => {
    (teacher, ann) = (log_in("teacher"), sign_up("ann"))
    expect ann.post("/palettes", json.encode(zorn())).status() == 403
    expect teacher.post("/palettes", json.encode(zorn())).status() == 201

    kill()
    start([])
    expect anonymous().get("/palettes").status() == 401
    listed = ann.get("/palettes")
    expect listed.int_at("items.size") == 1
    expect listed.json_at("items.0.paints") == json.encode(zorn().paints)
  })
}

test "a palette that couldn't be mixed is refused" {
  with_server(() => {
    teacher = log_in("teacher")
    gray = `{"name":"gray","absorption":[1],"scattering":[1]}`
    for paints in [
      "",
      "{gray},{gray}",
      `{"name":"negative","absorption":[-1],"scattering":[2]}`,
      `{"name":"clear","absorption":[0],"scattering":[0]}`,
      `{"name":"uneven","absorption":[1],"scattering":[1,1]}`,
      `{"name":"two bands","absorption":[1,1],"scattering":[1,1]}`,
    ] {
      body = `{"name":"Grays","bands":["all"],"paints":[` + paints + "]}"
      expect teacher.post("/palettes", body).status() == 400
    }
  })
}

test "a teacher sets a target in a palette's bands, and can withdraw it" {
  with_server(() => {
    (teacher, ann) = (log_in("teacher"), sign_up("ann"))
    palette = teacher.post("/palettes", json.encode(zorn())).text_at("id")
    targets = "/palettes/{palette}/targets"
    gray = `{"name":"gray","color":[0.2,0.2,0.2]}`
    expect ann.post(targets, gray).status() == 403
    expect teacher.post("/palettes/unknown/targets", gray).status() == 404
    expect teacher.post(targets, `{"name":"gray","color":[0.2,0.2]}`).status() == 400
    expect teacher.post(targets, `{"name":"gray","color":[20,20,20]}`).status() == 400

    id = teacher.post(targets, gray).text_at("id")
    expect ann.get(targets).json_at("items.0.tolerance") == "1.00"
    expect ann.delete("{targets}/{id}").status() == 403
    expect teacher.delete("{targets}/{id}").status() == 204
    expect ann.get(targets).int_at("items.size") == 0
  })
}

test "a tolerance is from 0.1 to 20" {
  with_server(() => {
    teacher = log_in("teacher")
    palette = teacher.post("/palettes", json.encode(earths())).text_at("id")
    for (tolerance, status) in [("0.09", 400), ("0.1", 201), ("20", 201), ("20.01", 400)] {
      flesh = `{"name":"flesh","color":[0.34,0.51,0.77],"tolerance":` + tolerance + "}"
      expect teacher.post("/palettes/{palette}/targets", flesh).status() == status
    }
  })
}

test "a student says which of a palette's paints she has" {
  with_server(() => {
    (ann, bo) = (sign_up("ann"), sign_up("bo"))
    palette = log_in("teacher").post("/palettes", json.encode(zorn())).text_at("id")
    kit = "/kits/{palette}"
    expect ann.put("/kits/unknown", zorn_kit).status() == 404
    expect ann.put(kit, zorn_kit.replace("ochre", "umber")).text_at("field") == "tubes.umber"
    expect ann.put(kit, zorn_kit.replace("500", "0.5")).status() == 400
    expect ann.put(kit, zorn_kit).status() == 200
    expect ann.get(kit).int_at("tubes.red.dab_mg") == 50
    expect bo.get(kit).status() == 404

    expect ann.put(kit, `{"spoonful_mg":900,"tubes":{"red":{"dabs":0,"dab_mg":5}}}`).status() == 200
    expect ann.get(kit).int_at("tubes.red.dabs") == 0
    expect not ann.get(kit).contains("white")
  })
}
