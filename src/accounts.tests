import json
import tasks
import server/scenarios {
  Reply, TestClient, anonymous, as_user, main_host, power_loss, start, wait,
}
import ./scenes { add_mooring, boat, harbormaster, moor, set_owner, sign_up, with_server }

with scenarios

fn enter(path: Str, name: Str, password: Str) -> Reply {
  anonymous().post(path, json.object().put("name", name).put("password", password).finish())
}

fn try_login(name: Str, password: Str) -> Reply { enter("/login", name, password) }

fn holder_of(reply: Reply) -> TestClient { as_user("holder").with_login(reply) }

fn gets_in(client: TestClient) -> Bool {
  status = client.get("/harbor").status()
  expect status is 200 | 401
  status == 200
}

fn change(client: TestClient, from: Str, to: Str) -> Reply {
  client.post("/password", json.object().put("old_password", from).put("new_password", to).finish())
}

test "a new password ends the old one and every earlier token, and the member keeps their mooring" {
  with_server(() => {
    (hal, ann) = (harbormaster(), sign_up("ann"))
    _ = add_mooring(hal, 1, east: 0)
    _ = set_owner(hal, 1, ann.id)
    _ = ann.client.patch("/moorings/1/boat", boat)
    second = holder_of(try_login("ann", "ann password"))

    changed = change(ann.client, "ann password", "a new password")
    expect changed.status() == 200
    for name in ["Loon", "Eider"] {
      expect not gets_in(ann.client) and not gets_in(second)
      expect try_login("ann", "ann password").status() == 401
      rename = json.object().put("name", name).finish()
      expect holder_of(changed).patch("/moorings/1/boat", rename).status() == 200
      expect try_login("ann", "a new password").text_at("id") == ann.id
      expect gets_in(hal)

      power_loss()
      start([])
    }
  })
}

test "a wrong old password, or a new one that joining would refuse, changes nothing" {
  with_server(() => {
    name = "Annabel.Lee"
    ann = holder_of(enter("/join", name, "ann password"))
    expect change(ann, "not her password", "a new password").status() == 403
    for refused in ["x", "", "iloveyou", "n".repeat(4_097), name, " annabel.LEE"] {
      expect enter("/join", name, refused).status() == 400
      expect change(ann, "ann password", refused).status() == 400
    }

    expect ann.post("/password", `{"new_password":"a new password"}`).status() == 400
    expect change(anonymous(), "ann password", "a new password").status() == 401
    expect gets_in(ann) and try_login(name, "ann password").status() == 200
    expect try_login(name, "a new password").status() == 401
  })
}

test "guesses at the old password are slowed after five, and get 429 after ten" {
  with_server(() => {
    (ann, began) = (sign_up("ann").client, Clock.monotonic())
    for guess in 1..=10 {
      expect change(ann, "guess number {guess}", "a new password").status() == 403
      expect (Clock.monotonic() - began >= 1s) == (guess > 5)
    }

    expect change(ann, "ann password", "a new password").status() == 429
    wait(30s)
    expect change(ann, "ann password", "a new password").status() == 200
  })
}

test "an ordinary restart doesn't undo the harbormaster's new password" {
  with_server(() => {
    hal = holder_of(change(harbormaster(), "hal password", "a new password"))
    start([])
    expect try_login("hal", "hal password").status() == 401
    expect try_login("hal", "a new password").status() == 200
    expect hal.get("/members").status() == 200
  })
}

test "when a member and a thief change the password at once, just one of them keeps the account" {
  with_server(() => {
    clients = [sign_up("ann").client, holder_of(try_login("ann", "ann password"))]
    replies = simulate(only: [], () => tasks.map_index(3, i => {
      if i == 2 { return try_login("ann", "ann password") }
      change(clients[i], "ann password", "new password {i}")
    }))

    expect replies[..2].count(reply => reply.status() == 200) == 1
    for i in 0..2 {
      has_won = replies[i].status() == 200
      expect (try_login("ann", "new password {i}").status() == 200) == has_won
      expect not gets_in(clients[i])
      if has_won { expect gets_in(holder_of(replies[i])) }
    }

    // A login that was under way doesn't outlast the old password.
    if replies[2].status() == 200 { expect not gets_in(holder_of(replies[2])) }
  })
}

test "whatever fails, the old password and its tokens end together, and stay ended" {
  with_server(() => {
    ann = sign_up("ann").client
    reply = simulate(() => change(ann, "ann password", "a new password"))
    start([])
    has_changed = try_login("ann", "a new password").status() == 200
    if reply.end is :status(200) { expect has_changed }
    expect (try_login("ann", "ann password").status() == 401) == has_changed
    expect gets_in(ann) != has_changed
  })
}

// Or a thief could keep an account by filling the store.
test "a password can be changed when the disk is too full for an owner's edit" {
  with_server(() => {
    ann = moor(harbormaster(), "ann", 1, east: 0)
    main_host().edit_disk(disk => disk.free_bytes = 0)
    expect ann.patch("/moorings/1/boat", `{"chain":45}`).status() == 507
    expect change(ann, "ann password", "a new password").status() == 200
    expect not gets_in(ann)
  })
}
