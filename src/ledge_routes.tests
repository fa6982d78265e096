import server/scenarios { Reply, TestClient, anonymous, kill, power_loss, start }
import ./scenes {
  chart_ledge, harbormaster, hen, moor, new_diver, one_boat, survey_as_written, with_server,
  with_server_on,
}

with scenarios

test "a ledge is charted, replaced whole, and removed" {
  with_server(() => {
    (hal, ann) = one_boat()
    charted = chart_ledge(hal, 1, depth: 3, hen)
    expect charted.status() == 200 and charted.int_at("outline.size") == 4
    expect ann.get("/ledges/1").body == charted.body

    rock = `{"name":"Chick","depth":-60,"outline":[{"east":300.5,"north":-1}]}`
    expect hal.put("/ledges/1", rock).status() == 200
    expect ann.get("/ledges").json_at("items")
      == `[{"number":1,"name":"Chick","depth":-60.0,"outline":[{"east":300.5,"north":-1.0}],"threatens":[]}]`

    expect hal.delete("/ledges/1").status() == 204
    expect ann.get("/ledges/1").status() == 404
    expect hal.delete("/ledges/1").status() == 404
  })
}

test "every member reads a ledge, and only the harbormaster charts or removes one" {
  with_server(() => {
    (hal, ann) = one_boat()
    charted = chart_ledge(hal, 1, depth: 3, hen).body
    for member in [ann, new_diver(hal, "dee").client] {
      for number in 1..=2 {
        expect chart_ledge(member, number, depth: 9, hen).status() == 403
      }

      expect member.delete("/ledges/1").status() == 403
      expect member.get("/ledges/1").body == charted
      expect member.get("/ledges").int_at("items.size") == 1
    }

    for path in ["/ledges", "/ledges/1"] { expect anonymous().get(path).status() == 401 }
  })
}

test "a ledge that's out of range, too fine or incomplete is refused, and the old one stays" {
  with_server(() => {
    hal = harbormaster()
    charted = chart_ledge(hal, 1, depth: 3, hen).body
    for body in [
      `{"name":"Hen","depth":3,"outline":[{"east":100.25,"north":0}]}`,
      `{"name":"Hen","depth":3,"outline":[{"east":0,"north":100000.1}]}`,
      `{"name":"Hen","depth":3.25,"outline":[{"east":0,"north":0}]}`,
      `{"name":"Hen","depth":-60.1,"outline":[{"east":0,"north":0}]}`,
      `{"name":"Hen","depth":500.1,"outline":[{"east":0,"north":0}]}`,
      `{"name":"","depth":3,"outline":[{"east":0,"north":0}]}`,
      `{"depth":3,"outline":[{"east":0,"north":0}]}`,
      `{"name":"Hen","outline":[{"east":0,"north":0}]}`,
      `{"name":"Hen","depth":3}`,
    ] {
      expect hal.put("/ledges/1", body).status() == 400
    }

    for corners in [0, 31] {
      expect chart_ledge(hal, 1, depth: 3, List.filled(corners, (5, 5))).status() == 400
    }

    expect hal.get("/ledges/1").body == charted
    for number in [0, 100_000] {
      expect chart_ledge(hal, number, depth: 3, hen).status() == 404
    }

    expect chart_ledge(hal, 99_999, depth: 500, List.filled(30, (5, 5))).status() == 200
  })
}

fn all_ledges(member: TestClient) -> List<Reply> {
  first = member.get("/ledges?limit=100")
  [first, member.get("/ledges?limit=100&from={first.text_at("next")}")]
}

test "a chart holds 200 ledges, and has them all after a power loss" {
  with_server(() => {
    (hal, ann) = one_boat()
    for number in reverse 1..=200 {
      expect chart_ledge(hal, number, depth: 3, [(number, 500)]).status() == 200
    }

    expect chart_ledge(hal, 201, depth: 3, hen).status() == 409
    expect chart_ledge(hal, 200, depth: 4, hen).status() == 200
    pages = all_ledges(ann)
    for i in 0..200 {
      expect pages[i / 100].int_at("items.{i % 100}.number") == i + 1
    }

    expect pages[1].json_at("items.99.depth") == "4.0" and pages[1].json_at("next") == "null"

    power_loss()
    start([])
    expect all_ledges(ann).map(page => page.body) == pages.map(page => page.body)
    expect hal.delete("/ledges/7").status() == 204
    expect chart_ledge(hal, 201, depth: 3, hen).status() == 200
  })
}

fn threats_to(member: TestClient, number: Int) -> Text {
  member.get("/moorings/{number}").json_at("hazards.ledges")
}

test "a ledge threatens the boats that are both too near it and too deep for it" {
  with_server(() => {
    (hal, ann) = one_boat()
    skiff = moor(hal, "bo", 2, east: 130)
    _ = moor(hal, "cy", 3, east: 260)
    expect skiff.patch("/moorings/2/boat", `{"draft":2}`).status() == 200

    // Exactly the clearance is enough, beside the circle or under the keel.
    expect chart_ledge(hal, 1, depth: 3, [(0, 70), (260, 70)]).json_at("threatens") == "[]"
    expect chart_ledge(hal, 1, depth: 5, [(0, 69), (260, 69)]).json_at("threatens") == "[]"
    expect chart_ledge(hal, 1, depth: 3, [(0, 69), (260, 69)]).json_at("threatens") == "[1,3]"
    expect threats_to(ann, 1) == `[{"ledge":1,"gap":9.0,"under_keel":-1.0}]`
    expect threats_to(ann, 2) == "[]"
    at_risk = ann.get("/hazards")
    expect at_risk.int_at("items.size") == 2 and at_risk.int_at("items.1.number") == 3
  })
}

test "a survey, a depth or a clearance that brings a boat into danger from a ledge is recorded" {
  with_server(() => {
    (hal, ann) = one_boat()
    bar = chart_ledge(hal, 1, depth: 0, [(-100_000, -99_900), (99_900, 100_000)])
    expect bar.json_at("threatens") == "[]"

    expect hal.patch("/harbor", `{"swing_clearance":10.8}`).status() == 200
    expect threats_to(ann, 1) == `[{"ledge":1,"gap":10.7,"under_keel":-4.0}]`
    expect hal.patch("/harbor", `{"swing_clearance":10}`).status() == 200

    surveyed = survey_as_written(new_diver(hal, "dee").client, 1, "-1", "1")
    expect surveyed.status() == 201
    expect surveyed.json_at("hazards.ledges") == `[{"ledge":1,"gap":9.2,"under_keel":-4.0}]`

    expect hal.patch("/moorings/1", `{"depth":14}`).json_at("hazards.ledges.0.gap") == "1.2"
    expect ann.get("/ledges/1").json_at("threatens") == "[1]"
  })
}

test "a boat may lie in a ledge's cove, but not inside its outline" {
  with_server(() => {
    (hal, ann) = one_boat()
    cove = [
      (-200, -200),
      (200, -200),
      (200, 200),
      (80, 200),
      (80, -80),
      (-80, -80),
      (-80, 200),
      (-200, 200),
    ]
    expect chart_ledge(hal, 2, depth: 0, cove).json_at("threatens") == "[]"
    square = [(-200, -200), (200, -200), (200, 200), (-200, 200)]
    expect chart_ledge(hal, 2, depth: 0, square).json_at("threatens") == "[1]"
    expect chart_ledge(hal, 1, depth: 2, [(0, 65)]).status() == 200
    both = `[{"ledge":1,"gap":5.0,"under_keel":-2.0},{"ledge":2,"gap":-60.0,"under_keel":-4.0}]`
    expect threats_to(ann, 1) == both

    expect ann.delete("/moorings/1/boat").status() == 204
    for number in 1..=2 {
      expect ann.get("/ledges/{number}").json_at("threatens") == "[]"
    }

    expect threats_to(ann, 1) == "[]"
  })
}

// The build before ledges wrote these. It had two boats 162 feet apart, with a waiver, and a held
// chain of 90 on mooring 1.
const old_files: [(Str, [u8])] = embed "../test/before_ledges/"

test "a chart that was saved before there were ledges opens with none" {
  paths = old_files.map(((name, _)) => "data/{name}")
  with_server_on(List.filled_by(paths.size, i => (paths[i][..], old_files[i].1)), () => {
    kill()
    start(["HARBORMASTER_RESET=yes"])  // A scene can't check a password that a real run hashed.
    hal = harbormaster()
    expect hal.get("/ledges").json_at("items") == "[]"
    for number in 1..=2 { expect threats_to(hal, number) == "[]" }
    expect hal.get("/waivers").json_at("items") == `[{"moorings":[1,2],"clearance":5.0}]`
    expect hal.get("/moorings/1/proposal").json_at("longest_chain") == "78.0"

    expect chart_ledge(hal, 1, depth: 0, [(81, 0), (0, 0)]).json_at("threatens") == "[1]"
  })
}
