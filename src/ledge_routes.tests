import server/scenarios { Reply, TestClient, anonymous, power_loss, start }
import ./scenes { chart_ledge, harbormaster, hen, moor, new_diver, with_server }

with scenarios

// The harbormaster, and the owner of mooring 1, whose boat swings 60 feet around the origin.
fn one_boat() -> (TestClient, TestClient) {
  hal = harbormaster()
  (hal, moor(hal, "ann", 1, east: 0))
}

test "a ledge is charted, replaced whole, and removed" {
  with_server(() => {
    (hal, ann) = one_boat()
    charted = chart_ledge(hal, 1, depth: 3, hen)
    expect charted.status() == 200 and charted.int_at("outline.size") == 4
    expect ann.get("/ledges/1").body == charted.body

    rock = `{"name":"Chick","depth":-60,"outline":[{"east":300.5,"north":-1}]}`
    expect hal.put("/ledges/1", rock).status() == 200
    expect ann.get("/ledges").json_at("items")
      == `[{"number":1,"name":"Chick","depth":-60.0,"outline":[{"east":300.5,"north":-1.0}]}]`

    expect hal.delete("/ledges/1").status() == 204
    expect ann.get("/ledges/1").status() == 404
    expect hal.delete("/ledges/1").status() == 404
  })
}

test "every member reads a ledge, and only the harbormaster charts or removes one" {
  with_server(() => {
    (hal, ann) = one_boat()
    charted = chart_ledge(hal, 1, depth: 3, hen).body
    for member in [ann, new_diver(hal, "dee").client] {
      for number in 1..=2 {
        expect chart_ledge(member, number, depth: 9, hen).status() == 403
      }

      expect member.delete("/ledges/1").status() == 403
      expect member.get("/ledges/1").body == charted
      expect member.get("/ledges").int_at("items.size") == 1
    }

    for path in ["/ledges", "/ledges/1"] { expect anonymous().get(path).status() == 401 }
  })
}

test "a ledge that's out of range, too fine or incomplete is refused, and the old one stays" {
  with_server(() => {
    hal = harbormaster()
    charted = chart_ledge(hal, 1, depth: 3, hen).body
    for body in [
      `{"name":"Hen","depth":3,"outline":[{"east":100.25,"north":0}]}`,
      `{"name":"Hen","depth":3,"outline":[{"east":0,"north":100000.1}]}`,
      `{"name":"Hen","depth":3.25,"outline":[{"east":0,"north":0}]}`,
      `{"name":"Hen","depth":-60.1,"outline":[{"east":0,"north":0}]}`,
      `{"name":"Hen","depth":500.1,"outline":[{"east":0,"north":0}]}`,
      `{"name":"","depth":3,"outline":[{"east":0,"north":0}]}`,
      `{"depth":3,"outline":[{"east":0,"north":0}]}`,
      `{"name":"Hen","outline":[{"east":0,"north":0}]}`,
      `{"name":"Hen","depth":3}`,
    ] {
      expect hal.put("/ledges/1", body).status() == 400
    }

    for corners in [0, 31] {
      expect chart_ledge(hal, 1, depth: 3, List.filled(corners, (5, 5))).status() == 400
    }

    expect hal.get("/ledges/1").body == charted
    for number in [0, 100_000] {
      expect chart_ledge(hal, number, depth: 3, hen).status() == 404
    }

    expect chart_ledge(hal, 99_999, depth: 500, List.filled(30, (5, 5))).status() == 200
  })
}

fn all_ledges(member: TestClient) -> List<Reply> {
  first = member.get("/ledges?limit=100")
  [first, member.get("/ledges?limit=100&from={first.text_at("next")}")]
}

test "a chart holds 200 ledges, and has them all after a power loss" {
  with_server(() => {
    (hal, ann) = one_boat()
    for number in reverse 1..=200 {
      expect chart_ledge(hal, number, depth: 3, [(number, 500)]).status() == 200
    }

    expect chart_ledge(hal, 201, depth: 3, hen).status() == 409
    expect chart_ledge(hal, 200, depth: 4, hen).status() == 200
    pages = all_ledges(ann)
    for i in 0..200 {
      expect pages[i / 100].int_at("items.{i % 100}.number") == i + 1
    }

    expect pages[1].json_at("items.99.depth") == "4.0" and pages[1].json_at("next") == "null"

    power_loss()
    start([])
    expect all_ledges(ann).map(page => page.body) == pages.map(page => page.body)
    expect hal.delete("/ledges/7").status() == 204
    expect chart_ledge(hal, 201, depth: 3, hen).status() == 200
  })
}
