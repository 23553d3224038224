// The teacher's palettes and targets, and a student's kit of a palette's paints.
import json
import server/scenarios
import ../main { with_server }
import ../samples { earths }
import ./atelier { log_in }

with scenarios

test "a tolerance is from 0.1 to 20" {
  with_server(() => {
    teacher = log_in("teacher")
    palette = teacher.post("/palettes", json.encode(earths())).text_at("id")
    for (tolerance, status) in [("0.09", 400), ("0.1", 201), ("20", 201), ("20.01", 400)] {
      flesh = `{"name":"flesh","color":[0.34,0.51,0.77],"tolerance":` + tolerance + "}"
      expect teacher.post("/palettes/{palette}/targets", flesh).status() == status
    }
  })
}
