// Sends the server a long run of edits in a small, crowded harbor, and compares all that it shows
// with model.tests after each one. The proofs stop at the routes, so this is what notices one that
// makes a fair edit but not the one that was asked for.
import json { Json }
import random { Rng }
import sim
import server/scenarios { TestClient, kill, start }
import ./model { Anchor, Boat, Changes, Feet, Figures, Ledge, Model, Threat }
import ./scenes {
  Person, accept_waiving, accept_without_waiver, harbormaster, new_diver, propose, sign_up,
  with_server,
}

with scenarios

data Radii { low_water: Feet, high_water: Feet }
data Crowding { neighbor: Int }

data Hazards {
  crowding: List<Crowding>,
  grounding: Shortfall?,
  short_chain: Shortfall?,
  ledges: List<Threat>,
}

data Shortfall { needed: Feet }

data ShownMooring is Json {
  number: Int,
  owner: Text?,
  anchor: Anchor,
  depth: Feet,
  boat: Boat?,
  hauled: Boat?,
  swing: Radii?,
  hazards: Hazards,
}

data ShownProposal is Json { number: Int, changes: Changes }
data ShownWaiver is Json { moorings: List<Int>, clearance: Feet }
data ShownSurvey is Json { anchor: Anchor }

data ShownLedge is Json {
  number: Int,
  name: Text,
  depth: Feet,
  outline: List<Anchor>,
  threatens: List<Int>,
}

fn listed<T: Json + Owned>(client: TestClient, path: Str) -> List<T> {
  json.decode<List<T>>(client.get(path).json_at("items"))
}

fn Model.shown(self, number: Int) -> ShownMooring {
  berth = @berths[number]
  ShownMooring {
    number,
    owner: berth.owner,
    anchor: berth.anchor,
    depth: berth.depth,
    boat: berth.boat,
    hauled: berth.hauled,
    swing: @radii(number).map(((low_water, high_water)) => Radii { low_water, high_water }),
    hazards: Hazards {
      crowding: @crowded_by(number).map(neighbor => Crowding { neighbor }),
      grounding: if @is_shallow(berth) {
        Shortfall { needed: @figures.keel_clearance }
      } else {
        none
      },
      short_chain: if @is_short(berth) {
        Shortfall { needed: berth.depth + @figures.tide_range }
      } else {
        none
      },
      ledges: @threats(number),
    },
  }
}

fn expect_agreement(model: Model, client: TestClient) {
  numbers = model.berths.keys().sorted()
  moorings = numbers.map(number => model.shown(number))
  safe = Hazards { crowding: [], grounding: none, short_chain: none, ledges: [] }
  expect json.decode<Figures>(client.get("/harbor").body) == model.figures
  expect listed<ShownMooring>(client, "/moorings") == moorings
  expect listed<ShownMooring>(client, "/hazards") == moorings.filter(shown => shown.hazards != safe)
  expect listed<ShownProposal>(client, "/proposals") == numbers.filter_map(number => ShownProposal {
    number,
    changes: try model.berths[number].held,
  })

  expect listed<ShownWaiver>(client, "/waivers") == model.waivers.keys().sorted().map(((a, b)) => {
    ShownWaiver { moorings: [a, b], clearance: model.waivers[(a, b)] }
  })

  expect listed<ShownLedge>(client, "/ledges") == model.ledges.keys().sorted().map(number => {
    Ledge { name, depth, outline } = model.ledges[number]
    threatened = moorings.filter(shown => shown.hazards.ledges.any(found => found.ledge == number))
    ShownLedge { number, name, depth, outline, threatens: threatened.map(shown => shown.number) }
  })

  for number in numbers {
    surveys = listed<ShownSurvey>(client, "/moorings/{number}/surveys")
    expect surveys.map(shown => shown.anchor) == model.berths[number].surveys
  }
}

type Run { model: Model, rng: Rng, hal: TestClient, diver: TestClient, owners: List<Person> }

fn Run.pick<T: Copy + Owned>(edit self, choices: [T]) -> T {
  copy choices[@rng.below(choices.size)]
}

fn Run.maybe<T: Copy + Owned>(edit self, choices: [T]) -> T? {
  if @rng.below(3) == 0 { @pick(choices) } else { none }
}

// The moorings are at the corners of a triangle, about as close as the usual boats allow.
fn Run.anchor_near(edit self, number: Int) -> Anchor {
  corners: [(Feet, Feet)] = [(0, 0), (132, 0), (66, 115)]
  (east, north) = corners[number - 1]
  Anchor { east: east + @pick<Feet>([-4, 0, 0, 6.5]), north: north + @pick<Feet>([0, 3]) }
}

fn Run.add(edit self, number: Int) {
  anchor = @anchor_near(number)
  body = json.object().put("number", number).put("anchor", anchor).put("depth", 30).finish()
  expect @hal.post("/moorings", body).status() == @model.add(number, anchor, 30)
}

fn Run.set_owner(edit self, number: Int) {
  owner = @pick<Text?>([@owners[0].id, @owners[1].id, none])
  body = "\{\"owner\":{json.encode(owner)}}"
  expect @hal.patch("/moorings/{number}", body).status() == @model.set_owner(number, owner)
}

// Has the mooring's owner or the harbormaster make the call, once the other owners are refused it.
fn Run.as_owner(edit self, number: Int, call: fn(TestClient) -> Int) -> Int {
  var allowed: List<TestClient> = [@hal]
  for person in @owners {
    if @model.berths[number].owner == person.id {
      allowed.push(person.client)
    } else {
      expect call(person.client) == 403
    }
  }

  call(@pick(allowed))
}

fn Run.propose(edit self, number: Int) {
  var changes = Changes {
    name: @maybe<Text>(["Tern", "Loon"]),
    length: @maybe<Feet>([12, 20, 22, 24, 27]),
    draft: @maybe<Feet>([3, 4, 27.5, 29.1]),
    chain: @maybe<Feet>([39, 42, 50, 52, 55]),
  }

  if @model.berths[number].boat is none and @rng.below(4) > 0 {
    changes = Changes { name: "Tern", length: changes.length else 20, draft: 4, chain: 50 }
  }

  status =
    @as_owner(number, client => propose(client, json.encode(changes), mooring: number).status())
  expect status == @model.propose(number, changes)
}

fn Run.accept(edit self, number: Int) {
  held = @hal.get("/moorings/{number}/proposal")
  id: Text = if held.status() == 200 { held.text_at("id") } else { "none" }
  offer =
    @pick<(List<Int>, Feet)?>([none, ([1, 2, 3], 1), ([1, 2, 3], 5), ([1, 2, 3], 10), ([2], 1)])
  reply = match offer {
    some((neighbors, clearance)) => accept_waiving(@hal, id, neighbors, clearance, mooring: number)
    none => accept_without_waiver(@hal, id, mooring: number)
  }

  expect reply.status() == @model.accept(number, offer)
}

fn Run.set_figure(edit self) {
  (was, value) = (@model.figures, @pick<Feet>([2, 10, 14]))
  (name, figures) = @pick<(Text, Figures)>([
    ("tide_range", Figures { ..was, tide_range: value }),
    ("swing_clearance", Figures { ..was, swing_clearance: value }),
    ("keel_clearance", Figures { ..was, keel_clearance: value }),
  ])
  expect @hal.patch("/harbor", json.object().put(name, value).finish()).status()
    == @model.set_figures(figures)
}

// Its corners are about as far from that mooring as the usual boats allow.
fn Run.chart_ledge(edit self, number: Int, mooring: Int) {
  (center, side) = (@anchor_near(mooring), @pick<Feet>([-78, -71, 72.5]))
  var outline = List<Anchor>()
  for _ in 0..@pick([1, 2, 4]) {
    north = @pick<Feet>([side, side, side, -side])
    outline.push(Anchor {
      east: center.east + @pick<Feet>([-75, 0, 75]),
      north: center.north + north,
    })
  }

  name = @pick<Text>(["Hen", "Hen", "Hen", "hen"])
  ledge = Ledge { name, depth: @pick<Feet>([-2, 4.5, 5, 20]), outline }
  expect @hal.put("/ledges/{number}", json.encode(ledge)).status()
    == @model.chart_ledge(number, ledge)
}

// A step is drawn in proportion to its weight.
table Step       | weight: Int {
  propose        | 8
  accept         | 3
  grant_waiver   | 3
  revoke_waiver  | 1
  withdraw       | 1
  haul           | 2
  launch         | 3
  remove_mooring | 1
  add_mooring    | 1
  set_owner      | 1
  set_figure     | 1
  set_depth      | 1
  survey         | 2
  chart_ledge    | 2
  remove_ledge   | 2
  restart        | 1
}

fn Run.step(edit self) {
  (number, other) = (@pick([1, 2, 3]), @pick([1, 2, 3]))
  if not @model.berths.has(number) { return @add(number) }
  (path, waiver_path) = ("/moorings/{number}", "/waivers/{number}/{other}")
  match @pick(Step.all.flat_map(step => List.filled(step.weight, step))) {
    :propose => @propose(number)
    :accept => @accept(number)
    :grant_waiver => {
      clearance = @pick<Feet>([1, 5, 10, 12])
      expect @hal.put(waiver_path, json.object().put("clearance", clearance).finish()).status()
        == @model.grant(number, other, clearance)
    }
    :revoke_waiver => expect @hal.delete(waiver_path).status() == @model.revoke(number, other)
    :withdraw => expect @as_owner(number, client => client.delete("{path}/proposal").status())
      == @model.withdraw(number)
    :haul => expect @as_owner(number, client => client.delete("{path}/boat").status())
      == @model.take_off(number)
    :launch => expect @as_owner(number, client => client.post("{path}/boat/launch", "").status())
      == @model.launch(number)
    :remove_mooring => expect @hal.delete(path).status() == @model.remove(number)
    :add_mooring => @add(number)
    :set_owner => @set_owner(number)
    :set_figure => @set_figure()
    :set_depth => {
      depth = @pick<Feet>([28, 30, 33, 41])
      expect @hal.patch(path, json.object().put("depth", depth).finish()).status()
        == @model.set_depth(number, depth)
    }
    :survey => {
      anchor = @anchor_near(number)
      expect @diver.post("{path}/surveys", json.object().put("anchor", anchor).finish()).status()
        == @model.survey(number, anchor)
    }
    :chart_ledge => @chart_ledge(other, mooring: number)
    :remove_ledge => expect @hal.delete("/ledges/{other}").status() == @model.remove_ledge(other)
    :restart => {
      kill()
      start([])
    }
  }
}

test "the server agrees with a plain model of the chart" (seed: sim.Seed) {
  set_time_limit(5m)
  with_server(() => {
    hal = harbormaster()
    var run = Run {
      model: Model { figures: Figures { tide_range: 10, swing_clearance: 10, keel_clearance: 1 } },
      rng: random.new(seed),
      hal,
      diver: new_diver(hal, "dee").client,
      owners: [sign_up("ann"), sign_up("bo")],
    }

    for number in 1..=3 {
      run.add(number)
      run.set_owner(number)
      run.propose(number)
    }

    for _ in 0..110 {
      run.step()
      expect_agreement(run.model, run.diver)
    }
  })
}
