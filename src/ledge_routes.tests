import tasks
import server/scenarios { Reply, TestClient, anonymous, kill, power_loss, start }
import ./scenes {
  accept_waiving, accept_without_waiver, boat, chart_ledge, harbormaster, hen, moor, new_diver,
  one_boat, propose, survey_as_written, two_neighbors, with_old_chart, with_server,
}

with scenarios

test "a ledge is charted, replaced whole, and removed" {
  with_server(() => {
    (hal, ann) = one_boat()
    charted = chart_ledge(hal, 1, depth: 3, hen)
    expect charted.status() == 200 and charted.int_at("outline.size") == 4
    expect ann.get("/ledges/1").body == charted.body

    rock = `{"name":"Ledge","depth":-60,"outline":[{"east":300.5,"north":-1}]}`
    expect hal.put("/ledges/1", rock).status() == 200
    expect ann.get("/ledges").json_at("items")
      == `[{"number":1,"name":"Ledge","depth":-60.0,"outline":[{"east":300.5,"north":-1.0}],"threatens":[]}]`

    expect hal.delete("/ledges/1").status() == 204
    expect ann.get("/ledges/1").status() == 404
    expect hal.delete("/ledges/1").status() == 404
  })
}

test "a ledge isn't replaced by one with another name, until it's removed" {
  with_server(() => {
    (hal, ann, _) = two_neighbors(apart: 162)
    charted = chart_ledge(hal, 1, depth: 0, [(-30, 0)], name: "The Hen")
    expect charted.json_at("threatens") == "[1]"
    for name in ["The Chick", "the hen", "The Hen "] {
      refused = chart_ledge(hal, 1, depth: 0, [(900, 0)], name)
      expect refused.status() == 409 and refused.text_at("error") == "number_taken"
    }

    expect hal.put("/ledges/1", `{"name":"The Chick","depth":0,"outline":[]}`).status() == 400
    expect ann.get("/ledges/1").body == charted.body
    expect threats_to(ann, 1) == `[{"ledge":1,"gap":-30.0,"under_keel":-4.0}]`

    moved = chart_ledge(hal, 1, depth: 0, [(-300, 0)], name: "The Hen")
    expect moved.status() == 200 and moved.json_at("threatens") == "[]"
    expect hal.delete("/ledges/1").status() == 204
    expect chart_ledge(hal, 1, depth: 0, [(900, 0)], name: "The Chick").status() == 200
  })
}

test "of two ledges that are charted under one number at once, just one is taken" {
  with_server(() => {
    (hal, names) = (harbormaster(), ["The Hen", "The Chick"])
    statuses = simulate(only: [], () => tasks.map_index(2, i => {
      chart_ledge(hal, 1, depth: 0, [(0, 0)], name: names[i]).status()
    }))

    expect statuses.sorted() == [200, 409]
    expect hal.get("/ledges/1").text_at("name") == names[if statuses[0] == 200 { 0 } else { 1 }]
  })
}

test "every member reads a ledge, and only the harbormaster charts or removes one" {
  with_server(() => {
    (hal, ann) = one_boat()
    charted = chart_ledge(hal, 1, depth: 3, hen).body
    for member in [ann, new_diver(hal, "dee").client] {
      for number in 1..=2 {
        expect chart_ledge(member, number, depth: 9, hen).status() == 403
      }

      expect member.delete("/ledges/1").status() == 403
      expect member.get("/ledges/1").body == charted
      expect member.get("/ledges").int_at("items.size") == 1
    }

    for path in ["/ledges", "/ledges/1"] { expect anonymous().get(path).status() == 401 }
  })
}

test "a ledge that's out of range, too fine or incomplete is refused, and the old one stays" {
  with_server(() => {
    hal = harbormaster()
    charted = chart_ledge(hal, 1, depth: 3, hen).body
    for body in [
      `{"name":"Hen","depth":3,"outline":[{"east":100.25,"north":0}]}`,
      `{"name":"Hen","depth":3,"outline":[{"east":0,"north":100000.1}]}`,
      `{"name":"Hen","depth":3.25,"outline":[{"east":0,"north":0}]}`,
      `{"name":"Hen","depth":-60.1,"outline":[{"east":0,"north":0}]}`,
      `{"name":"Hen","depth":500.1,"outline":[{"east":0,"north":0}]}`,
      `{"name":"","depth":3,"outline":[{"east":0,"north":0}]}`,
      `{"depth":3,"outline":[{"east":0,"north":0}]}`,
      `{"name":"Hen","outline":[{"east":0,"north":0}]}`,
      `{"name":"Hen","depth":3}`,
    ] {
      expect hal.put("/ledges/1", body).status() == 400
    }

    for corners in [0, 31] {
      expect chart_ledge(hal, 1, depth: 3, List.filled(corners, (5, 5))).status() == 400
    }

    expect hal.get("/ledges/1").body == charted
    for number in [0, 100_000] {
      expect chart_ledge(hal, number, depth: 3, hen).status() == 404
    }

    expect chart_ledge(hal, 99_999, depth: 500, List.filled(30, (5, 5))).status() == 200
  })
}

fn all_ledges(member: TestClient) -> List<Reply> {
  first = member.get("/ledges?limit=100")
  [first, member.get("/ledges?limit=100&from={first.text_at("next")}")]
}

test "a chart holds 200 ledges, and has them all after a power loss" {
  with_server(() => {
    (hal, ann) = one_boat()
    for number in reverse 1..=200 {
      expect chart_ledge(hal, number, depth: 3, [(number, 500)]).status() == 200
    }

    expect chart_ledge(hal, 201, depth: 3, hen).status() == 409
    expect chart_ledge(hal, 200, depth: 4, hen).status() == 200
    pages = all_ledges(ann)
    for i in 0..200 {
      expect pages[i / 100].int_at("items.{i % 100}.number") == i + 1
    }

    expect pages[1].json_at("items.99.depth") == "4.0" and pages[1].json_at("next") == "null"

    power_loss()
    start([])
    expect all_ledges(ann).map(page => page.body) == pages.map(page => page.body)
    expect hal.delete("/ledges/7").status() == 204
    expect chart_ledge(hal, 201, depth: 3, hen).status() == 200
  })
}

fn threats_to(member: TestClient, number: Int) -> Text {
  member.get("/moorings/{number}").json_at("hazards.ledges")
}

test "a ledge threatens the boats that are both too near it and too deep for it" {
  with_server(() => {
    (hal, ann) = one_boat()
    skiff = moor(hal, "bo", 2, east: 130)
    _ = moor(hal, "cy", 3, east: 260)
    expect propose(skiff, `{"draft":2}`, mooring: 2).status() == 200

    // Exactly the clearance is enough, beside the circle or under the keel.
    expect chart_ledge(hal, 1, depth: 3, [(0, 70), (260, 70)]).json_at("threatens") == "[]"
    expect chart_ledge(hal, 1, depth: 5, [(0, 69), (260, 69)]).json_at("threatens") == "[]"
    expect chart_ledge(hal, 1, depth: 3, [(0, 69), (260, 69)]).json_at("threatens") == "[1,3]"
    expect threats_to(ann, 1) == `[{"ledge":1,"gap":9.0,"under_keel":-1.0}]`
    expect threats_to(ann, 2) == "[]"
    at_risk = ann.get("/hazards")
    expect at_risk.int_at("items.size") == 2 and at_risk.int_at("items.1.number") == 3
  })
}

test "a survey, a depth or a clearance that brings a boat into danger from a ledge is recorded" {
  with_server(() => {
    (hal, ann) = one_boat()
    bar = chart_ledge(hal, 1, depth: 0, [(-100_000, -99_900), (99_900, 100_000)])
    expect bar.json_at("threatens") == "[]"

    expect hal.patch("/harbor", `{"swing_clearance":10.8}`).status() == 200
    expect threats_to(ann, 1) == `[{"ledge":1,"gap":10.7,"under_keel":-4.0}]`
    expect hal.patch("/harbor", `{"swing_clearance":10}`).status() == 200

    surveyed = survey_as_written(new_diver(hal, "dee").client, 1, "-1", "1")
    expect surveyed.status() == 201
    expect surveyed.json_at("hazards.ledges") == `[{"ledge":1,"gap":9.2,"under_keel":-4.0}]`

    expect hal.patch("/moorings/1", `{"depth":14}`).json_at("hazards.ledges.0.gap") == "1.2"
    expect ann.get("/ledges/1").json_at("threatens") == "[1]"
  })
}

test "a boat may lie in a ledge's cove, but not inside its outline" {
  with_server(() => {
    (hal, ann) = one_boat()
    cove = [
      (-200, -200),
      (200, -200),
      (200, 200),
      (80, 200),
      (80, -80),
      (-80, -80),
      (-80, 200),
      (-200, 200),
    ]
    expect chart_ledge(hal, 2, depth: 0, cove).json_at("threatens") == "[]"
    square = [(-200, -200), (200, -200), (200, 200), (-200, 200)]
    expect chart_ledge(hal, 2, depth: 0, square).json_at("threatens") == "[1]"
    expect chart_ledge(hal, 1, depth: 2, [(0, 65)]).status() == 200
    both = `[{"ledge":1,"gap":5.0,"under_keel":-2.0},{"ledge":2,"gap":-60.0,"under_keel":-4.0}]`
    expect threats_to(ann, 1) == both

    expect ann.delete("/moorings/1/boat").status() == 204
    for number in 1..=2 {
      expect ann.get("/ledges/{number}").json_at("threatens") == "[]"
    }

    expect threats_to(ann, 1) == "[]"
    held = propose(ann, boat)
    expect held.status() == 202 and held.json_at("hazards.ledges") == both
    expect held.json_at("longest_chain") == "null"
  })
}

test "a chain that would reach a ledge is held, and the longest that keeps clear is accepted" {
  with_server(() => {
    (hal, ann) = one_boat()
    expect chart_ledge(hal, 1, depth: 3, hen).json_at("threatens") == "[]"
    held = propose(ann, `{"chain":90}`)
    expect held.status() == 202 and held.json_at("longest_chain") == "76.1"
    expect held.json_at("hazards.ledges") == `[{"ledge":1,"gap":-4.9,"under_keel":-1.0}]`

    too_long = propose(ann, `{"chain":76.2}`)
    expect too_long.status() == 202 and too_long.json_at("hazards.ledges.0.gap") == "9.9"
    expect propose(ann, `{"chain":76.1}`).status() == 200
  })
}

test "a boat may swing over a ledge that it clears, but may not then get deeper" {
  with_server(() => {
    (hal, ann) = one_boat()
    expect chart_ledge(hal, 1, depth: 5, hen).status() == 200
    expect propose(ann, `{"chain":90}`).status() == 200
    expect ann.get("/hazards").json_at("items") == "[]"

    held = propose(ann, `{"draft":4.1}`)
    expect held.status() == 202 and held.json_at("longest_chain") == "76.1"
    expect held.json_at("hazards.ledges") == `[{"ledge":1,"gap":-4.9,"under_keel":0.9}]`
    refused = accept_without_waiver(hal, held.text_at("id"))
    expect refused.status() == 409 and refused.text_at("error") == "still_held"

    expect hal.patch("/harbor", `{"keel_clearance":1.5}`).status() == 200
    at_risk = ann.get("/hazards")
    expect at_risk.int_at("items.size") == 1 and at_risk.int_at("items.0.number") == 1
    expect at_risk.json_at("items.0.hazards.ledges") == `[{"ledge":1,"gap":-4.9,"under_keel":1.0}]`
  })
}

test "a threatened boat may take in chain, and its proposal is judged by the ledges as they are" {
  with_server(() => {
    (hal, ann) = one_boat()
    expect chart_ledge(hal, 7, depth: -2, [(30, 40)]).json_at("threatens") == "[1]"
    expect threats_to(ann, 1) == `[{"ledge":7,"gap":-10.0,"under_keel":-6.0}]`
    expect propose(ann, `{"name":"Puffin"}`).status() == 200
    eased = propose(ann, `{"chain":49}`)
    expect eased.status() == 200 and eased.json_at("hazards.ledges.0.gap") == "-8.8"

    held = propose(ann, `{"chain":49.5}`)
    expect held.status() == 202 and held.json_at("hazards.ledges.0.gap") == "-9.4"
    expect held.json_at("longest_chain") == "null"

    expect hal.delete("/ledges/7").status() == 204
    expect ann.get("/moorings/1").json_at("boat.chain") == "49.0"
    waiting = ann.get("/moorings/1/proposal")
    expect waiting.text_at("id") == held.text_at("id")
    expect waiting.json_at("longest_chain") == "2000.0"
    expect waiting.json_at("hazards")
      == `{"crowding":[],"grounding":null,"short_chain":null,"ledges":[]}`
  })
}

test "a threatened boat is held if it's worse in any way, though it's better in another" {
  with_server(() => {
    (hal, ann) = one_boat()
    _ = chart_ledge(hal, 1, depth: 0, [(0, 65)])

    // The last would take the radii from 60 and 50 feet to 58 and 50.8.
    for changes in [
      `{"chain":49,"draft":4.1}`,
      `{"chain":51,"draft":3}`,
      `{"length":6,"chain":60}`,
    ] {
      held = propose(ann, changes)
      expect held.status() == 202 and held.int_at("hazards.ledges.size") == 1
      expect ann.delete("/moorings/1/proposal").status() == 204
    }

    // The ledge would still threaten this one, but only its short chain holds it.
    short = propose(ann, `{"chain":39.9,"length":33}`)
    expect short.status() == 202 and short.json_at("hazards.ledges") == "[]"
  })
}

test "no waiver covers a ledge, and the longest chain allows for neighbors and ledges together" {
  with_server(() => {
    (hal, ann, _) = two_neighbors(apart: 162)
    expect hal.put("/waivers/1/2", `{"clearance":5}`).status() == 200
    waivers = `[{"moorings":[1,2],"clearance":5.0}]`
    expect chart_ledge(hal, 1, depth: 0, [(0, 95)]).status() == 200
    expect ann.get("/waivers").json_at("items") == waivers

    held = propose(ann, `{"chain":80}`)
    expect held.json_at("hazards.crowding") == `[{"neighbor":2,"gap":7.8,"needed":10.0}]`
    expect held.json_at("hazards.ledges") == `[{"ledge":1,"gap":0.8,"under_keel":-4.0}]`
    expect held.json_at("longest_chain") == "71.5"

    id = held.text_at("id")
    refused = accept_waiving(hal, id, [2], clearance: 6)
    expect refused.status() == 409 and refused.text_at("error") == "still_held"
    expect ann.get("/waivers").json_at("items") == waivers

    expect hal.delete("/ledges/1").status() == 204
    expect ann.get("/moorings/1/proposal").json_at("longest_chain") == "78.0"
    expect accept_waiving(hal, id, [2], clearance: 6).status() == 200
  })
}

test "if a ledge is charted as a boat grows, the change is held or the harbormaster is told" {
  with_server(() => {
    (hal, ann) = one_boat()
    replies = simulate(only: [], () => tasks.map_index(2, i => {
      if i == 0 { chart_ledge(hal, 1, depth: 3, hen) } else { propose(ann, `{"chain":90}`) }
    }))

    outcome = (replies[0].json_at("threatens"), replies[1].status())
    expect outcome == ("[]", 202) or outcome == ("[1]", 200)
    expect ann.get("/ledges/1").json_at("threatens") == outcome.0
  })
}

test "a chart that was saved before there were ledges opens with none" {
  with_old_chart(() => {
    hal = harbormaster()
    expect hal.get("/ledges").json_at("items") == "[]"
    for number in 1..=2 { expect threats_to(hal, number) == "[]" }
    expect hal.get("/waivers").json_at("items") == `[{"moorings":[1,2],"clearance":5.0}]`
    expect hal.get("/moorings/1/proposal").json_at("longest_chain") == "78.0"

    expect chart_ledge(hal, 1, depth: 0, [(81, 0), (0, 0)]).json_at("threatens") == "[1]"
  })
}
