import server/scenarios { anonymous, kill, start }
import ./scenes { add_mooring, harbormaster, sign_up, with_server }

with scenarios

test "only the harbormaster adds a mooring" {
  with_server(() => {
    expect add_mooring(anonymous(), 1, east: 0).status() == 401
    expect add_mooring(sign_up("ann").client, 1, east: 0).status() == 403
    expect add_mooring(harbormaster(), 1, east: 0).status() == 201
  })
}

test "a number stays taken after a crash" {
  with_server(() => {
    hal = harbormaster()
    expect add_mooring(hal, 1, east: 0).status() == 201
    kill()
    start([])
    expect add_mooring(hal, 1, east: 500).text_at("error") == "number_taken"
  })
}

test "a measurement that's out of range, or finer than a tenth, is refused" {
  with_server(() => {
    hal = harbormaster()
    for body in [
      `{"number":0,"anchor":{"east":0,"north":0},"depth":30}`,
      `{"number":1,"anchor":{"east":100000.1,"north":0},"depth":30}`,
      `{"number":1,"anchor":{"east":0,"north":0},"depth":-0.1}`,
      `{"number":1,"anchor":{"east":0,"north":0},"depth":30.25}`,
    ] {
      expect hal.post("/moorings", body).status() == 400
    }
  })
}
