// Tests of the whole server: faults, every route as every kind of caller, and generated requests.
import json
import tasks
import server/access_test { Customer }
import server/request_search
import server/scenarios { Reply, TestClient, as_user, fill_in_path, served_routes }
import ./scenes {
  accept_waiving, add_mooring, chart_ledge, harbormaster, moor, new_diver, propose, survey,
  two_neighbors, with_server,
}

with scenarios

// This runs many times, each with a different fault: a crash, a power loss, a full disk or a failed
// sync.
test "whatever fails, a survey that was acknowledged is kept, and a retry records it once" {
  with_server(() => {
    (hal, _, _) = two_neighbors(apart: 130)
    dee = new_diver(hal, "dee").client.with_header("idempotency-key", "dive")
    reply = simulate(() => survey(dee, 1, east: 100))
    if reply.end is :status(201) {
      expect hal.get("/moorings/1").json_at("anchor.east") == "100.0"
    }

    expect survey(dee, 1, east: 100).status() == 201
    expect hal.get("/moorings/1/surveys").int_at("items.size") == 1
    expect hal.get("/hazards").int_at("items.size") == 2
  })
}

fn lengthen(owners: [TestClient], i: Int) -> Reply {
  propose(owners[i], `{"length":28}`, mooring: i + 1)
}

test "whatever fails, just one of two clashing proposals gets on the chart" {
  with_server(() => {
    (hal, ann, bo) = two_neighbors(apart: 140)
    replies = simulate(() => tasks.map_index(2, i => lengthen([ann, bo], i)))
    retries = tasks.map_index(2, i => lengthen([ann, bo], i).status())
    expect retries.sorted() == [200, 202]
    for i, reply in replies {
      if reply.end is :status(status) and status < 300 { expect retries[i] == status }
    }

    expect hal.get("/hazards").int_at("items.size") == 0
  })
}

// Two neighbors who are close enough for a few requests to crowd them. The set-up passes through a
// new password, a launch, a held proposal, its acceptance, a waiver and a ledge, so that the tests
// below can reach those.
fn set_up_neighbors(name: Str) -> Customer {
  hal = harbormaster()
  first = hal.get("/moorings").int_at("items.size") + 1
  second = first + 1
  owner = moor(hal, name, first, east: first * 1_000)
  neighbor = moor(hal, "{name}-neighbor", second, east: first * 1_000 + 130)
  password = "{name}-diver password"  // It's changed to itself, so that the call can be replayed.
  change = json.object().put("old_password", password).put("new_password", password)
  changed = new_diver(hal, "{name}-diver").client.post("/password", change.finish())
  diver = as_user("{name}-diver").with_login(changed)
  _ = add_mooring(hal, first + 2, east: first * 1_000 + 260)
  _ = survey(diver, first, east: first * 1_000)
  expect owner.delete("/moorings/{first}/boat").status() == 204
  expect owner.post("/moorings/{first}/boat/launch", "").status() == 200

  id = propose(owner, `{"length":22}`, mooring: first).text_at("id")
  expect accept_waiving(hal, id, [second], clearance: 5, mooring: first).status() == 200
  expect hal.put("/waivers/{first}/{second}", `{"clearance":4}`).status() == 200
  expect propose(owner, `{"length":24}`, mooring: first).status() == 202
  expect chart_ledge(hal, first, depth: 2, [(first * 1_000, 75)]).status() == 200

  Customer {
    people: [hal, diver, owner, neighbor],
    refused: [
      (
        owner,
        "POST PUT PATCH DELETE /* except /join /login /logout /logout/all /password /moorings/:number/boat /moorings/:number/boat/launch /moorings/:number/proposal",
      ),
      (
        diver,
        "POST PUT PATCH DELETE /* except /join /login /logout /logout/all /password /moorings/:number/surveys",
      ),
      (diver, "GET /members"),
    ],
  }
}

// All members share the one chart, so there are no customers to keep apart.
test "a stranger sees nothing, and each role is refused the routes that aren't its own" {
  set_time_limit(5m)
  access_test.run(with_server, set_up_neighbors, [:shared("/*")])
}

// A route that never reads its body would take the caller's figures, and say nothing.
test "every POST, PUT and PATCH of the chart refuses a field that it would ignore" {
  of_accounts = ["/join", "/login", "/logout", "/logout/all", "/password", "/divers/:id"]
  with_server(() => {
    (hal, _, _) = two_neighbors(apart: 162)
    edits = served_routes().filter(((method, pattern)) => {
      ["POST", "PUT", "PATCH"].has(method) and not of_accounts.has(pattern)
    })

    expect not edits.is_empty()
    for (method, pattern) in edits {
      for path in fill_in_path(pattern, ["1"]) {
        expect (path, hal.call(method, path, `{"unknown":45}`).status()) == (path, 400)
      }
    }
  })
}

// This fails if a request breaks a rule in state.stet, causes a panic or gets a 500.
test "no sequence of requests breaks a rule" (seed: request_search.Seed) {
  set_time_limit(5m)
  request_search.run(with_server, seed, set_up_neighbors)
}
