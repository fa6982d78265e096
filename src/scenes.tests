// Helpers for the tests that run the real server on a simulated network, disk and clock.
import json { Json }
import server/scenarios { Reply, TestClient, anonymous, as_user, kill, start }
import ./main

pub fn with_server(scene: fn()) { with_server_on([], scene) }

// The disk starts with these files.
fn with_server_on(files: [(Str, [u8])], scene: fn()) {
  settings: List<Text> = ["HARBORMASTER_NAME=hal", "HARBORMASTER_PASSWORD=hal password"]
  scenarios.run(main.main, settings: settings, files: files, scene)
}

// The build before ledges and hauled boats wrote these. It had two boats 162 feet apart, with a
// waiver, and a held chain of 90 on mooring 1.
const old_files: [(Str, [u8])] = embed "../test/before_ledges/"

pub fn with_old_chart(scene: fn()) { with_saved(old_files, scene) }

// An earlier build wrote these, when it was started as hal and then as harriet.lee.
const two_harbormasters: [(Str, [u8])] = embed "../test/two_harbormasters/"

pub fn with_two_harbormasters(scene: fn()) {
  with_saved(two_harbormasters, () => {
    start(["HARBORMASTER_NAME=harriet.lee", "HARBORMASTER_PASSWORD=harriet.lee password"])
    start(["HARBORMASTER_RESET=", "HARBORMASTER_NAME=hal", "HARBORMASTER_PASSWORD=hal password"])
    scene()
  })
}

fn with_saved(files: [(Str, [u8])], scene: fn()) {
  paths = files.map(((name, _)) => "data/{name}")
  with_server_on(List.filled_by(paths.size, i => (paths[i][..], files[i].1)), () => {
    kill()
    start(["HARBORMASTER_RESET=yes"])  // A scene can't check a password that a real run hashed.
    scene()
  })
}

pub data Person { id: Text, client: TestClient }

// `path` is /join or /login.
pub fn enter(path: Str, name: Str, password: Str) -> Reply {
  anonymous().post(path, json.object().put("name", name).put("password", password).finish())
}

pub fn sign_up(name: Str) -> Person {
  reply = enter("/join", name, "{name} password")
  Person { id: reply.text_at("id"), client: as_user(name).with_login(reply) }
}

pub fn harbormaster() -> TestClient {
  as_user("hal").with_login(enter("/login", "hal", "hal password"))
}

// The tests' moorings lie on a line from west to east, in 30 feet of water.
pub fn add_mooring(hal: TestClient, number: Int, east: Int) -> Reply {
  anchor = json.object().put("east", east).put("north", 0)
  hal.post(
    "/moorings",
    json.object().put("number", number).object("anchor", anchor).put("depth", 30).finish(),
  )
}

pub fn set_owner(hal: TestClient, number: Int, id: Str) -> Reply {
  hal.patch("/moorings/{number}", json.object().put("owner", id).finish())
}

// Sends a change of boat. Most tests edit only mooring 1's.
pub fn propose(caller: TestClient, changes: Str, mooring: Int = 1) -> Reply {
  caller.patch("/moorings/{mooring}/boat", changes)
}

// `id` is that of the held proposal.
pub fn accept_without_waiver(caller: TestClient, id: Str, mooring: Int = 1) -> Reply {
  caller.post("/moorings/{mooring}/proposal/accept", json.object().put("id", id).finish())
}

pub fn accept_waiving<Clearance: Json>(
  caller: TestClient,
  id: Str,
  neighbors: List<Int>,
  clearance: Clearance,
  mooring: Int = 1,
) -> Reply {
  waiver = json.object().put("neighbors", neighbors).put("clearance", clearance)
  acceptance = json.object().put("id", id).object("waiver", waiver)
  caller.post("/moorings/{mooring}/proposal/accept", acceptance.finish())
}

// In 30 feet of water, its circle's radius is 60 feet at low water and 50 at high.
pub const boat = `{"name":"Tern","length":20,"draft":4,"chain":50}`

// Signs up an owner, and gives them a new mooring with that boat on it.
pub fn moor(hal: TestClient, name: Str, number: Int, east: Int) -> TestClient {
  owner = sign_up(name)
  expect add_mooring(hal, number, east).status() == 201
  expect set_owner(hal, number, owner.id).status() == 200
  expect propose(owner.client, boat, mooring: number).status() == 200
  owner.client
}

pub fn new_diver(hal: TestClient, name: Str) -> Person {
  diver = sign_up(name)
  expect hal.put("/divers/{diver.id}", "").status() == 204
  diver
}

pub fn survey(diver: TestClient, number: Int, east: Int) -> Reply {
  survey_as_written(diver, number, "{east}", "0")
}

// Each coordinate is JSON, and is sent just as it's written.
pub fn survey_as_written(diver: TestClient, number: Int, east: Str, north: Str) -> Reply {
  anchor = json.object().raw("east", east).raw("north", north)
  diver.post("/moorings/{number}/surveys", json.object().object("anchor", anchor).finish())
}

// The harbormaster, and the owner of mooring 1, whose boat swings 60 feet around the origin.
pub fn one_boat() -> (TestClient, TestClient) {
  hal = harbormaster()
  (hal, moor(hal, "ann", 1, east: 0))
}

// The harbormaster, and the owners of moorings 1 and 2. At 130 feet apart, their boats have exactly
// the clearance.
pub fn two_neighbors(apart: Int) -> (TestClient, TestClient, TestClient) {
  hal = harbormaster()
  (hal, moor(hal, "ann", 1, east: 0), moor(hal, "bo", 2, east: apart))
}

// Its west side is 100 feet east of the origin.
pub const hen: List<(Int, Int)> = [(100, -50), (140, -50), (140, 50), (100, 50)]

// Each corner is (east, north).
pub fn chart_ledge(
  caller: TestClient,
  number: Int,
  depth: Int,
  corners: [(Int, Int)],
  name: Str = "Ledge",
) -> Reply {
  outline =
    corners.map(((east, north)) => json.object().put("east", east).put("north", north).finish())
  ledge =
    json.object().put("name", name).put("depth", depth).raw("outline", "[{outline.join(",")}]")
  caller.put("/ledges/{number}", ledge.finish())
}
