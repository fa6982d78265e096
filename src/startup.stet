// All that a start does about the harbormaster's account. An ordinary one adds the account if the
// chart has none. One with HARBORMASTER_RESET=yes takes it back, for whoever runs the server.
import settings
import system
import server/members
import server/rules
import ./access { Role }
import ./accounts
import ./state { database }

const name_setting: Literal = "HARBORMASTER_NAME"
const password_setting: Literal = "HARBORMASTER_PASSWORD"

type Reset { name: system.Setting, password: settings.Secret }

// `reset` is none for an ordinary start.
pub type Plan { reset: Reset? }

// This needs no data, so a reset with a bad setting is refused before the data is opened.
pub fn from_settings() -> Plan {
  if settings.choice<Text>("HARBORMASTER_RESET", ["yes", "no"]) != "yes" {
    return Plan { reset: none }
  }

  name =
    settings.text(name_setting) else fail settings.invalid(name_setting, "is needed for a reset")
  password = settings.secret(password_setting)
    else fail settings.invalid(password_setting, "is needed for a reset")
  if password.expose().exact_bytes().utf8() is none {
    fail settings.invalid(password_setting, "isn't UTF-8, so no login could send it")
  }

  Plan { reset: Reset { name, password } }
}

pub fn Plan.carry_out(self) {
  match @reset {
    some(reset) => reset.apply()
    none => add_first_harbormaster()
  }
}

// Adds the one that the settings name, but only to a chart that has none, so that a mistyped name
// doesn't become a harbormaster's.
fn add_first_harbormaster() {
  rank = Role.harbormaster.rank
  if not has_harbormaster() {
    return members.add_admin_from_env(name_setting, password_setting, database, rank)
  }

  if settings.text(name_setting) is some(name) and database.members().by_name(name)?.role != rank {
    Log.line(
      "WARNING: HARBORMASTER_NAME isn't a harbormaster's name. The chart has one, so nobody was added"
    )
  }
}

// Reads a page at a time, since anyone may join, and memory may be nearly full.
fn has_harbormaster() -> Bool {
  var from: Text = ""
  loop {
    found = database.members().list(from, 100)
    if found.items.any(member => member.role == Role.harbormaster.rank) { return true }
    from = found.next else return false
  }
}

// Sets the password and ends the account's tokens, or else fails and changes nothing.
fn Reset.apply(self) {
  hash = members.hash_password(@password.expose(), database)
  database.change(rules.no_caller(), (_, tx) => {
    tx.allow_when_full()  // Or a thief could keep the account by filling the store.
    member = tx.members.by_name(@name) else fail not_a_harbormaster()
    if member.role != Role.harbormaster.rank { fail not_a_harbormaster() }
    accounts.check_is_not_name(@password.expose(), member)
    members.set_password(edit tx, member.id, hash, members.allowed_by_app(), database)
  })

  Log.line("the harbormaster's password was reset. Unset HARBORMASTER_RESET before the next start")
}

fn not_a_harbormaster() -> settings.Invalid {
  settings.invalid(name_setting, "isn't a harbormaster's name, so nothing was reset")
}
