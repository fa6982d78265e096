// Gives the built server 3,000 boats and 200 ledges of 30 corners, laid out in several ways, and
// tries each kind of request that has to look at them. It prints how long each step takes.
import json
import tasks
import web
import ./built_server {
  call, conflicts, count_items, enter, haul, is_launched, moor, start, step, stop,
}

const moorings = 3_000
const ledges = 200
const corners = 30

// The boats are 130 feet apart, and reach from the origin to (7,670, 6,500).
// - A scattered ledge is small, and lies in the gap between four boats.
// - An encircling one nearly surrounds the harbor, so most boats are abreast of most of its sides.
// - A tangled one crosses the harbor 30 times, and threatens most of its boats.
type Layout = scattered | encircling | tangled

// In feet east and north.
fn Layout.corner(self, ledge: Int, i: Int) -> (Int, Int) {
  match self {
    :scattered => (ledge * 7 % 59 * 130 + 60 + i % 11, (1 + ledge % 48) * 130 + 60 + i * 3 % 11)
    :encircling => {
      out = 100 + ledge + i
      (east, north) = [(0, 0), (1, 0), (1, 1), (0, 1), (1, 1), (1, 0)][i % 6]
      (east * (7_670 + 2 * out) - out, north * (6_500 + 2 * out) - out)
    }
    :tangled => ((ledge * 31 + i * i * 2_897) % 7_670, (ledge * 57 + i * i * i * 1_931) % 6_500)
  }
}

// Returns how many boats it threatens.
fn chart(api: web.Client, layout: Layout, number: Int) -> Int {
  outline = List.filled_by(corners, i => {
    (east, north) = layout.corner(number, i)
    json.object().put("east", east).put("north", north).finish()
  })

  ledge = json.object()
    .put("name", "n".repeat(200))
    .put("depth", 0)
    .raw("outline", "[{outline.join(",")}]")
  call(api, "PUT", "/ledges/{number}", ledge.finish()).at("threatens").items().count()
}

fn is_held_by_a_ledge(api: web.Client, number: Int) -> Bool {
  held = call(api, "PATCH", "/moorings/{number}/boat", `{"chain":2000}`)
  held.at("status").text() == "held" and held.at("hazards").at("ledges").items().count() > 0
}

// Each crowds hundreds of boats, so a page ends early for its size.
fn count_proposals(api: web.Client, from: Str = "") -> Int {
  page = call(api, "GET", "/proposals?limit=100&from={from}")
  next = page.at("next").opt_text() else return page.at("items").items().count()
  page.at("items").items().count() + count_proposals(api, next)
}

fn try_layout(api: web.Client, layout: Layout) {
  is_safe = layout is not :tangled
  step("{layout}: chart all but one ledge", () => {
    tasks
      .map_index(ledges - 1, 4, i => chart(api, layout, i + 1))
      .all(count => (count == 0) == is_safe)
  })

  step("{layout}: chart the last", () => (chart(api, layout, ledges) == 0) == is_safe)
  step("{layout}: list ledges", () => count_items(api, "/ledges?limit=100") > 0)
  step("{layout}: list moorings", () => count_items(api, "/moorings?limit=100") == 100)
  step("{layout}: list hazards", () => (count_items(api, "/hazards?limit=100") == 0) == is_safe)
  step("{layout}: list proposals", () => count_proposals(api) == 100)
  step("{layout}: hold a proposal", () => is_held_by_a_ledge(api, 1))
  step("{layout}: record a survey", () => {
    view = call(api, "POST", "/moorings/1530/surveys", `{"anchor":{"east":3900,"north":3250}}`)
    (view.at("hazards").at("ledges").items().count() == 0) == is_safe
  })

  step("{layout}: deepen a draft", () => {
    _ = call(api, "PATCH", "/moorings/1530/boat", `{"draft":3}`)
    outcome = call(api, "PATCH", "/moorings/1530/boat", `{"draft":4}`).at("status").text()
    (outcome == "accepted") == is_safe
  })

  step("{layout}: haul and launch", () => haul(api, 1530) and is_launched(api, 1530) == is_safe)
}

fn main() {
  server = start()
  (_, api) = enter("/login", "hal")
  step("moor every boat", () => tasks.map_index(moorings, 16, i => moor(api, i + 1)).all(ok => ok))
  for number in 1..=100 {
    _ = call(api, "PATCH", "/moorings/{number}/boat", `{"chain":2000}`)
  }

  for layout in Layout.all { try_layout(api, layout) }
  step("refuse a ledge under another's number", () => {
    rock = `{"name":"The Chick","depth":0,"outline":[{"east":0,"north":0}]}`
    conflicts(api, "PUT", "/ledges/1", rock, "number_taken")
  })

  step("remove a ledge", () => {
    api.request("/ledges/1", web.Request { method: "DELETE" }).status == 204
  })

  stop(server)
}
