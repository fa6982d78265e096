// Fills the built server's chart to its limits, and tries each kind of request on it. It prints how
// long each step takes.
import exec
import json
import tasks
import web
import ./built_server {
  call, conflicts, count_items, enter, haul, is_launched, is_shut_out, logs_out_everywhere, moor,
  password, start, step, stop,
}

const moorings = 3_000
const waivers = 10_000

fn waive(api: web.Client, index: Int) -> Bool {
  path: Url = "/waivers/{1 + index % 100}/{101 + index / 100}"
  call(api, "PUT", path, `{"clearance":5}`).at("clearance").float() == 5.0
}

fn first_waiver(api: web.Client) -> List<Int> {
  call(api, "GET", "/waivers?limit=1").at("items").item(0).at("moorings").decode<List<Int>>()
}

fn is_held_with_its_own_chain(api: web.Client, number: Int) -> Bool {
  call(api, "PATCH", "/moorings/{number}/boat", `{"chain":2000}`).at("longest_chain").float()
    == 50.0
}

// Returns how many neighbors it's then too close to.
fn drag_to_origin(api: web.Client, number: Int) -> Int {
  view = call(api, "POST", "/moorings/{number}/surveys", `{"anchor":{"east":-500,"north":0}}`)
  view.at("hazards").at("crowding").items().count()
}

fn main() {
  var server = start()
  (_, api) = enter("/login", "hal")

  step("moor every boat", () => tasks.map_index(moorings, 16, i => moor(api, i + 1)).all(ok => ok))
  step("haul every boat", () => tasks.map_index(moorings, 16, i => haul(api, i + 1)).all(ok => ok))
  step("list empty moorings", () => count_items(api, "/moorings?limit=100") == 100)
  step("launch every boat", () => {
    tasks.map_index(moorings, 16, i => is_launched(api, i + 1)).all(ok => ok)
  })

  step("grant every waiver", () => tasks.map_index(waivers, 16, i => waive(api, i)).all(ok => ok))
  step(
    "hold 100 proposals",
    () => tasks.map_index(100, 1, i => is_held_with_its_own_chain(api, i + 1)).all(ok => ok),
  )

  _ = exec.stop(server, :kill, 0s)
  server = start()
  step("list moorings", () => count_items(api, "/moorings?limit=100") == 100)
  step("list proposals", () => count_items(api, "/proposals?limit=100") == 100)
  step("list waivers", () => count_items(api, "/waivers?limit=100") == 100)
  step("search a safe chart for hazards", () => count_items(api, "/hazards") == 0)
  step("raise the tide, which leaves every waiver to be checked", () => {
    _ = call(api, "PATCH", "/harbor", `{"tide_range":11}`)
    first_waiver(api) == [1, 101]
  })

  step("shrink a boat and grow it back, which ends only its own waivers", () => {
    for body in [`{"length":19}`, `{"length":20}`] {
      _ = call(api, "PATCH", "/moorings/1/boat", body)
    }

    first_waiver(api) == [2, 101]
  })

  step("haul and launch a boat, which ends only its own waivers", () => {
    haul(api, 2) and is_launched(api, 2) and first_waiver(api) == [3, 101]
  })

  step("record a survey", () => drag_to_origin(api, 1) == 0)
  step("record a survey that's as fine as a body has room for", () => {
    anchor = json.object().raw("east", "-500.04" + "9".repeat(65_000)).put("north", 0)
    view = call(api, "POST", "/moorings/1/surveys", json.object().object("anchor", anchor).finish())
    view.at("anchor").at("east").float() == -500.0
  })

  step("lapse every waiver", () => {
    _ = call(api, "PATCH", "/harbor", `{"tide_range":9}`)
    count_items(api, "/waivers") == 0
  })

  // The worst that the chart can hold: every boat collides with every other.
  step("drag every anchor to one spot", () => {
    tasks.map_index(moorings, 4, i => drag_to_origin(api, i + 1)).max() == moorings - 1
  })

  step("list the collisions", () => count_items(api, "/hazards?limit=100") > 0)
  step("list proposals among them", () => count_items(api, "/proposals?limit=100") > 0)
  step("refuse a change among them that leaves out the held chain", () => {
    conflicts(api, "PATCH", "/moorings/3/boat", `{"length":21}`, "leaves_out")
  })

  step("hold a launch among them", () => haul(api, 1) and not is_launched(api, 1))

  stop(server)
  server = start([exec.EnvVar { name: "HARBORMASTER_RESET", value: "yes" }])
  step("end the harbormaster's tokens by a reset", () => is_shut_out(api))
  step("log out everywhere", () => logs_out_everywhere(enter("/login", "hal").1))
  step("change to the longest password", () => {
    (_, hal) = enter("/login", "hal")
    change = json.object().put("old_password", password).put("new_password", "p".repeat(4_096))
    _ = call(hal, "POST", "/password", change.finish())
    is_shut_out(hal)
  })

  stop(server)
}
