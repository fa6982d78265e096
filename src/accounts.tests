import json
import random
import sim
import system
import tasks
import server/scenarios {
  Reply, TestClient, anonymous, as_user, checkpoint, main_host, power_loss, send_sigterm, start,
  start_command, wait,
}
import ./main
import ./scenes {
  Person, enter, harbormaster, new_diver, one_boat, propose, sign_up, two_neighbors, with_server,
  with_two_harbormasters,
}

with scenarios

fn try_login(name: Str, password: Str) -> Reply { enter("/login", name, password) }

fn holder_of(reply: Reply) -> TestClient { as_user("holder").with_login(reply) }

fn gets_in(client: TestClient) -> Bool {
  status = client.get("/harbor").status()
  expect status is 200 | 401
  status == 200
}

fn change(client: TestClient, from: Str, to: Str) -> Reply {
  client.post("/password", json.object().put("old_password", from).put("new_password", to).finish())
}

test "a member may join and log in with a form, as well as with JSON" {
  with_server(() => {
    for path in ["/join", "/login"] {
      expect gets_in(holder_of(anonymous().post(path, "name=ann&password=ann+password", :form)))
    }
  })
}

test "logging out ends just the token that it's sent with, even after a restart" {
  with_server(() => {
    (_, first, _) = two_neighbors(apart: 130)
    second = holder_of(try_login("ann", "ann password"))
    expect first.post("/logout", "").status() == 204
    expect not gets_in(first) and gets_in(second)

    start([])
    expect not gets_in(first) and gets_in(second)
  })
}

test "a new password ends the old one and every earlier token, and the member keeps their mooring" {
  with_server(() => {
    (hal, ann) = one_boat()
    id = hal.get("/moorings/1").text_at("owner")
    second = holder_of(try_login("ann", "ann password"))

    changed = change(ann, "ann password", "a new password")
    expect changed.status() == 200
    for name in ["Loon", "Eider"] {
      expect not gets_in(ann) and not gets_in(second)
      expect try_login("ann", "ann password").status() == 401
      rename = json.object().put("name", name).finish()
      expect propose(holder_of(changed), rename).status() == 200
      expect try_login("ann", "a new password").text_at("id") == id
      expect gets_in(hal)

      power_loss()
      start([])
    }
  })
}

test "a wrong old password, or a new one that joining would refuse, changes nothing" {
  with_server(() => {
    name = "Annabel.Lee"
    ann = holder_of(enter("/join", name, "ann password"))
    expect change(ann, "not her password", "a new password").status() == 403
    for refused in ["x", "", "iloveyou", "n".repeat(4_097), name, " annabel.LEE"] {
      expect enter("/join", name, refused).status() == 400
      expect change(ann, "ann password", refused).status() == 400
    }

    expect ann.post("/password", `{"new_password":"a new password"}`).status() == 400
    expect change(anonymous(), "ann password", "a new password").status() == 401
    expect gets_in(ann) and try_login(name, "ann password").status() == 200
    expect try_login(name, "a new password").status() == 401
  })
}

test "guesses at the old password are slowed after five, and get 429 after ten" {
  with_server(() => {
    (ann, began) = (sign_up("ann").client, Clock.monotonic())
    for guess in 1..=10 {
      expect change(ann, "guess number {guess}", "a new password").status() == 403
      expect (Clock.monotonic() - began >= 1s) == (guess > 5)
    }

    expect change(ann, "ann password", "a new password").status() == 429
    wait(30s)
    expect change(ann, "ann password", "a new password").status() == 200
  })
}

test "an ordinary restart doesn't undo the harbormaster's new password" {
  with_server(() => {
    hal = holder_of(change(harbormaster(), "hal password", "a new password"))
    start([])
    expect try_login("hal", "hal password").status() == 401
    expect try_login("hal", "a new password").status() == 200
    expect hal.get("/members").status() == 200
  })
}

const name_warning = "WARNING: HARBORMASTER_NAME isn't a harbormaster's name"

test "a restart with a mistyped name adds no harbormaster, and serves with a warning" {
  with_server(() => {
    expect change(harbormaster(), "hal password", "a new password").status() == 200
    since = checkpoint()
    start(["HARBORMASTER_NAME=hall"])
    expect try_login("hall", "hal password").status() == 401
    expect since.was_logged(name_warning)
    listed = holder_of(try_login("hal", "a new password")).get("/members")
    expect listed.int_at("items.size") == 1 and listed.text_at("items.0.name") == "hal"
  })
}

test "whatever its settings, an ordinary start changes no account once there's a harbormaster" {
  not_utf8 = system.decode_file_name(concat(["hal", [0xe9]]))
  name =
    each<Text>("hal", "HAL", "harriet.lee", "", "hall", "ann", "dee", "h".repeat(999), not_utf8)
  with_two_harbormasters(() => {
    (hal, ann) = (harbormaster(), sign_up("ann").client)
    _ = new_diver(hal, "dee")
    members = hal.get("/members")
    expect members.text_at("items.1.role") == "harbormaster"
    for password in ["hal password", "a new password", "x", ""] {
      since = checkpoint()
      start(["HARBORMASTER_NAME={name}", "HARBORMASTER_PASSWORD={password}"])
      expect hal.get("/members").body == members.body and gets_in(ann)
      for member in ["hal", "harriet.lee", "ann", "dee"] {
        expect try_login(member, "{member} password").status() == 200
      }

      expect since.was_logged(name_warning) == not ["hal", "HAL", "harriet.lee", ""].has(name)
    }
  })
}

test "a chart that has members and no harbormaster gets one at a restart, and then no more" {
  scenarios.run(main.main, () => {
    for i in 0..150 { _ = sign_up("owner{i}") }  // more than a page of them
    since = checkpoint()
    start(["HARBORMASTER_NAME=hal", "HARBORMASTER_PASSWORD=hal password"])
    expect not since.was_logged(name_warning)
    start(["HARBORMASTER_NAME=hall"])
    hal = harbormaster()
    listed = hal.get("/members?limit=100&from={hal.get("/members?limit=100").text_at("next")}")
    expect listed.int_at("items.size") == 51
    expect listed.text_at("items.0.role") == "owner"
    expect listed.text_at("items.50.role") == "harbormaster"
  })
}

test "a start doesn't make a harbormaster of a member who has already joined under that name" {
  scenarios.run(main.main, () => {
    ann = sign_up("ann").client
    start(["HARBORMASTER_NAME=ann", "HARBORMASTER_PASSWORD=another password"])
    expect try_login("ann", "another password").status() == 401
    expect gets_in(ann) and ann.get("/members").status() == 403
  })
}

test "when a member and a thief change the password at once, just one of them keeps the account" {
  with_server(() => {
    clients = [sign_up("ann").client, holder_of(try_login("ann", "ann password"))]
    replies = simulate(only: [], () => tasks.map_index(3, i => {
      if i == 2 { return try_login("ann", "ann password") }
      change(clients[i], "ann password", "new password {i}")
    }))

    expect replies[..2].count(reply => reply.status() == 200) == 1
    for i in 0..2 {
      has_won = replies[i].status() == 200
      expect (try_login("ann", "new password {i}").status() == 200) == has_won
      expect not gets_in(clients[i])
      if has_won { expect gets_in(holder_of(replies[i])) }
    }

    // A login that was under way doesn't outlast the old password.
    if replies[2].status() == 200 { expect not gets_in(holder_of(replies[2])) }
  })
}

test "whatever fails, the old password and its tokens end together, and stay ended" {
  with_server(() => {
    ann = sign_up("ann").client
    reply = simulate(() => change(ann, "ann password", "a new password"))
    start([])
    has_changed = try_login("ann", "a new password").status() == 200
    if reply.end is :status(200) { expect has_changed }
    expect (try_login("ann", "ann password").status() == 401) == has_changed
    expect gets_in(ann) != has_changed
  })
}

// Or a thief could keep an account by filling the store.
test "a password can be changed when the disk is too full for an owner's edit" {
  with_server(() => {
    (_, ann) = one_boat()
    main_host().edit_disk(disk => disk.free_bytes = 0)
    expect propose(ann, `{"chain":45}`).status() == 507
    expect change(ann, "ann password", "a new password").status() == 200
    expect not gets_in(ann)
  })
}

fn log_out_everywhere(client: TestClient) -> Reply { client.post("/logout/all", "") }

fn guess_until_refused(thief: TestClient) {
  expect any guess in 0..=10 {
    change(thief, "guess number {guess}", "stolen goods").status() == 429
  }
}

test "a member logs out everywhere while a thief uses up the guesses, and then changes password" {
  with_server(() => {
    (hal, thief, bo) = two_neighbors(apart: 162)
    id = hal.get("/moorings/1").text_at("owner")
    second = holder_of(try_login("ann", "ann password"))
    guess_until_refused(thief)

    last_guess = Clock.monotonic()
    expect log_out_everywhere(second).status() == 204 and Clock.monotonic() - last_guess < 1s
    for ended in [thief, second] {
      expect not gets_in(ended) and log_out_everywhere(ended).status() == 401
      expect change(ended, "ann password", "a new password").status() == 401
    }

    expect gets_in(bo) and gets_in(hal)
    back = try_login("ann", "ann password")
    expect back.text_at("id") == id
    expect propose(holder_of(back), `{"chain":45}`).status() == 200

    // The thief's guesses still count.
    expect change(holder_of(back), "ann password", "a new password").status() == 429
    wait(31s - (Clock.monotonic() - last_guess))
    expect change(holder_of(back), "ann password", "a new password").status() == 200

    power_loss()
    start([])
    expect not gets_in(thief) and not gets_in(second)
    expect log_out_everywhere(anonymous()).status() == 401
  })
}

test "guesses that are under way don't hold up logging out everywhere" {
  with_server(() => {
    (thief, ann) = (sign_up("ann").client, holder_of(try_login("ann", "ann password")))
    _ = tasks.map_index(21, 21, i => {
      if i < 20 { return change(thief, "guess number {i}", "stolen goods") }
      wait(2s)
      began = Clock.monotonic()
      reply = log_out_everywhere(ann)
      expect reply.status() == 204 and Clock.monotonic() - began < 1s and not gets_in(thief)
      reply
    })
  })
}

test "a member logs out everywhere when the disk is too full for an owner's edit" {
  with_server(() => {
    (_, thief) = one_boat()
    ann = holder_of(try_login("ann", "ann password"))
    main_host().edit_disk(disk => disk.free_bytes = 0)
    expect propose(ann, `{"chain":45}`).status() == 507
    expect log_out_everywhere(ann).status() == 204
    expect not gets_in(thief) and not gets_in(ann)
    expect gets_in(holder_of(try_login("ann", "ann password")))
  })
}

test "whatever fails, a member's tokens end together, and stay ended once that's acknowledged" {
  with_server(() => {
    (thief, ann) = (sign_up("ann").client, holder_of(try_login("ann", "ann password")))
    reply = simulate(() => log_out_everywhere(ann))
    power_loss()
    start([])
    if reply.end is :status(status) and status < 500 { expect status == 204 and not gets_in(thief) }

    expect gets_in(thief) == gets_in(ann)
    expect try_login("ann", "ann password").status() == 200
  })
}

// A thief shares the member's keys, so could use one up, or have its reply sent with nothing done.
test "logging out everywhere works under an idempotency key that has been used" {
  with_server(() => {
    (_, stolen) = one_boat()
    thief = stolen.with_header("idempotency-key", "1")
    expect propose(thief, `{"chain":45}`).status() == 200
    for _ in 0..2 {
      ann = holder_of(try_login("ann", "ann password"))
      expect log_out_everywhere(ann.with_header("idempotency-key", "1")).status() == 204
      expect not gets_in(ann) and not gets_in(thief)
    }
  })
}

// The settings stay for later starts, until `start_as_usual`.
fn start_with_reset(password: Str) {
  start(["HARBORMASTER_RESET=yes", "HARBORMASTER_PASSWORD={password}"])
}

fn start_as_usual() {
  start(["HARBORMASTER_RESET=", "HARBORMASTER_PASSWORD=hal password"])
}

test "a reset takes the harbormaster's account back from a thief, and changes nothing else" {
  with_server(() => {
    first = try_login("hal", "hal password")
    (hal, ann, _) = two_neighbors(apart: 162)
    chart = ann.get("/moorings").body
    thief = holder_of(change(hal, "hal password", "the thief's password"))

    start_with_reset("a new password")
    for _ in 0..2 {
      expect not gets_in(thief) and not gets_in(hal)
      expect try_login("hal", "hal password").status() == 401
      expect try_login("hal", "the thief's password").status() == 401
      back = try_login("hal", "a new password")
      expect back.text_at("id") == first.text_at("id")
      expect holder_of(back).get("/members").text_at("items.0.role") == "harbormaster"
      expect ann.get("/moorings").body == chart

      power_loss()
      start_as_usual()
    }
  })
}

test "a reset that can't be done says why, exits with a failure, and changes no account" {
  (setting, reason) = each<(Text, Text)>(
    ("HARBORMASTER_NAME=ann", "HARBORMASTER_NAME: isn't a harbormaster's"),
    ("HARBORMASTER_NAME=dee", "HARBORMASTER_NAME: isn't a harbormaster's"),
    ("HARBORMASTER_NAME=hall", "HARBORMASTER_NAME: isn't a harbormaster's"),
    ("HARBORMASTER_NAME=", "HARBORMASTER_NAME: is needed"),
    ("HARBORMASTER_PASSWORD=", "HARBORMASTER_PASSWORD: is needed"),
    ("HARBORMASTER_PASSWORD=x", "too short"),
    ("HARBORMASTER_PASSWORD=iloveyou", "too common"),
    ("HARBORMASTER_NAME=harriet.lee HARBORMASTER_PASSWORD=Harriet.Lee", "can't be the name"),
    (
      "HARBORMASTER_PASSWORD={system.decode_file_name(concat(["password", [0xe9]]))}",
      "isn't UTF-8",
    ),
    ("HARBORMASTER_RESET=maybe", "HARBORMASTER_RESET"),
  )

  with_two_harbormasters(() => {
    (hal, ann) = (harbormaster(), sign_up("ann").client)
    _ = new_diver(hal, "dee")
    members = hal.get("/members").body
    start(["HARBORMASTER_NAME=hal", "HARBORMASTER_PASSWORD=a new password"])

    send_sigterm()
    refused = start_command("HARBORMASTER_RESET=yes {setting}")
    expect refused.wait_for_exit(1m) is some(code) and code != 0
    expect refused.stderr().contains(reason)

    start_as_usual()
    expect hal.get("/members").body == members and gets_in(ann)
    for name in ["hal", "harriet.lee", "ann", "dee"] {
      expect try_login(name, "{name} password").status() == 200
    }
  })
}

test "a reset is asked for by yes in either case, and not by no or an empty value" {
  (value, resets) = each<(Text, Bool)>(("YES", true), (" yes ", true), ("No", false), ("", false))
  with_server(() => {
    hal = harbormaster()
    start(["HARBORMASTER_RESET={value}"])
    expect gets_in(hal) != resets
  })
}

test "a reset works when the disk is too full for an owner's edit" {
  with_server(() => {
    (thief, ann) = one_boat()
    main_host().edit_disk(disk => disk.free_bytes = 0)
    start_with_reset("a new password")
    expect propose(ann, `{"chain":45}`).status() == 507
    expect not gets_in(thief) and try_login("hal", "a new password").status() == 200
  })
}

test "whatever fails, a server that's started with a reset never serves the thief" {
  with_server(() => {
    thief = harbormaster()
    reply = simulate(() => {
      start_with_reset("a new password")
      thief.get("/members")
    })

    expect reply.end is not :status(200)
    power_loss()
    start_as_usual()
    expect not gets_in(thief) and try_login("hal", "hal password").status() == 401
    expect try_login("hal", "a new password").status() == 200
  })
}

// What one member should be able to get in with, and what they no longer should.
type Account {
  name: Text,
  id: Text,
  password: Text,
  live: List<TestClient>,
  ended: List<TestClient>,
}

fn Account.new(name: Str, person: Person) -> Account {
  Account { name, id: person.id, password: "{name} password", live: [person.client], ended: [] }
}

fn Account.replace_password(edit self, password: Str) {
  @password = password
  @ended.append(replace(edit @live, []))
}

fn Account.log_in(edit self, password: Str) {
  reply = try_login(@name, password)
  expect reply.status() == if password == @password { 200 } else { 401 }
  if password == @password { @keep_token(reply) }
}

fn Account.keep_token(edit self, reply: Reply) {
  expect reply.text_at("id") == @id
  @live.push(holder_of(reply))
}

fn Account.change(edit self, from: Str, to: Str) {
  if @live.is_empty() { @log_in(@password) }
  reply = change(@live[0], from, to)
  expect reply.status() == if from == @password { 200 } else { 403 }
  if from != @password { return }
  @replace_password(to)
  @keep_token(reply)
}

// A thief who has the oldest token may have used up the guesses first.
fn Account.log_out_everywhere(edit self, has_thief: Bool) {
  @log_in(@password)
  if has_thief { guess_until_refused(@live[0]) }
  expect log_out_everywhere(@live[@live.size - 1]).status() == 204
  @ended.append(replace(edit @live, []))
}

// There are few passwords, so that an old one is often tried, or chosen again.
test "only a member's latest password gets in, and only the tokens that haven't been ended" (
  seed: sim.Seed,
) {
  with_server(() => {
    hal = Person { id: try_login("hal", "hal password").text_at("id"), client: harbormaster() }
    var accounts = [Account("hal", hal), Account("ann", sign_up("ann"))], rng = random.new(seed)
    passwords = ["hal password", "ann password", "a new password"]
    for _ in 0..30 {
      (who, drawn, other) = (rng.below(2), passwords[rng.below(3)], passwords[rng.below(3)])
      match rng.below(8) {
        0..=2 => accounts[who].log_in(drawn)
        3 | 4 => accounts[who].change(drawn, other)
        5 => {
          power_loss()
          start(["HARBORMASTER_RESET={["", "no"][rng.below(2)]}", "HARBORMASTER_PASSWORD={drawn}"])
        }
        6 => accounts[who].log_out_everywhere(has_thief: rng.below(2) == 0)
        else => {
          start_with_reset(drawn)
          accounts[0].replace_password(drawn)
        }
      }

      for account in accounts {
        expect account.live.all(gets_in) and not account.ended.any(gets_in)
      }

      wait(1m)  // so that no wrong password counts against the next step
    }
  })
}
