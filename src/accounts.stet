// Signing up, logging in and out, replacing a password, and naming divers.
import error
import json { Json }
import unicode
import server/account
import server/http { Anyone, NoLimit, Request, Response, SignedIn }
import server/members
import server/rules
import server/verbs { Verbs }
import ./access { Harbormaster, Role }
import ./state { database }
import ./views { Page, Paging }

pub fn add_routes(edit router: http.Router<Text>) {
  router.write("POST /logout", log_out)
  router.write("POST /logout/all", end_all_tokens)
  router.read("GET /members", list)
  router.write("PUT /divers/:id", add_diver)
  router.write("DELETE /divers/:id", remove_diver)

  // These hash a password, so they get a longer time limit.
  router.with(members.slow, group => {
    group.write("POST /join", join)
    group.write("POST /login", log_in)
    group.write("POST /password", change_password)
  })
}

// server/members limits the rate of these two itself.
fn join(_: Anyone<NoLimit>, request: Request) -> Response {
  members.sign_up_by_name(request, database)
}

fn log_in(_: Anyone<NoLimit>, request: Request) -> Response {
  members.log_in_by_name(request, database)
}

fn log_out(caller: SignedIn<Text>, request: Request) -> Response {
  members.log_out(request, caller, database)
}

// A thief with one of the member's tokens mustn't be able to stop this, whether by using up the
// guesses at the password or the member's idempotency keys, or by filling the store.
fn end_all_tokens(caller: SignedIn<Text>, request: Request) -> Response {
  database.write(request, rules.caller(caller).ignore_idempotency_key(), (_, tx) => {
    tx.allow_when_full()
    members.end_sessions(edit tx, tx.user_id, members.as_self(), database)
    http.empty(204)
  })
}

fn change_password(caller: SignedIn<Text>, request: Request) -> Response {
  old_password = account.password_in(request, "old_password")
  new_password = account.password_in(request, "new_password")

  // A Password can't be compared. It reads as text too, unless it has a NUL, which no name does.
  as_text = account.text_in(request, "new_password") catch _ { "" }
  members.new_password(request, caller, old_password, new_password, database, (_, member) => {
    check_is_not_name(as_text, member)
    member.to_response()
  })
}

// Of joining's rules for a password, this is the one that server/members applies nowhere else.
pub fn check_is_not_name(password: Str, member: members.Member) {
  if unicode.name_key(password) == unicode.name_key(member.name) {
    fail error.bad_request(
      "the password can't be the name that you sign in with",
      code: "bad_password",
    )
  }
}

data MemberView is Json { id: Text, name: Text, role: Role }

fn list(_: Harbormaster, paging: Paging) -> Page<MemberView> {
  found = database.members().list(paging.from, paging.limit)
  items = found.items.map(member => {
    role = Role.all.first_where(known => known.rank == member.role) else panic("an unknown role")
    MemberView { id: member.id, name: member.name, role }
  })

  Page { items, next: found.next }
}

fn add_diver(caller: Harbormaster, request: Request, id: Str) -> Response {
  set_role(caller, request, id, :diver)
}

fn remove_diver(caller: Harbormaster, request: Request, id: Str) -> Response {
  set_role(caller, request, id, :owner)
}

fn set_role(caller: Harbormaster, request: Request, id: Str, role: Role) -> Response {
  database.write(request, caller, (_, tx) => {
    members.set_role(edit tx, id, role.rank, members.as_staff(caller), database)
    http.empty(204)
  })
}
