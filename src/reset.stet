// How whoever runs the server takes back a harbormaster's account, by starting it with
// HARBORMASTER_RESET=yes.
import settings
import system
import server/members
import server/rules
import ./access { Role }
import ./accounts
import ./state { database }

pub type Reset { name: system.Setting, password: settings.Secret }

// Returns none if no reset was asked for.
pub fn from_settings() -> Reset? {
  if settings.choice<Text>("HARBORMASTER_RESET", ["yes", "no"]) != "yes" { return none }
  name = settings.text("HARBORMASTER_NAME")
    else fail settings.invalid("HARBORMASTER_NAME", "is needed for a reset")
  password = settings.secret("HARBORMASTER_PASSWORD")
    else fail settings.invalid("HARBORMASTER_PASSWORD", "is needed for a reset")
  if password.expose().exact_bytes().utf8() is none {
    fail settings.invalid("HARBORMASTER_PASSWORD", "isn't UTF-8, so no login could send it")
  }

  Reset { name, password }
}

// Sets the password and ends the account's tokens, or else fails and changes nothing.
pub fn Reset.apply(self) {
  hash = members.hash_password(@password.expose(), database)
  database.change(rules.no_caller(), (_, tx) => {
    tx.allow_when_full()  // Or a thief could keep the account by filling the store.
    member = tx.members.by_name(@name) else fail not_a_harbormaster()
    if member.role != Role.harbormaster.rank { fail not_a_harbormaster() }
    accounts.check_is_not_name(@password.expose(), member)
    members.set_password(edit tx, member.id, hash, members.allowed_by_app(), database)
  })

  Log.line("the harbormaster's password was reset. Unset HARBORMASTER_RESET before the next start")
}

fn not_a_harbormaster() -> settings.Invalid {
  settings.invalid("HARBORMASTER_NAME", "isn't a harbormaster's name, so nothing was reset")
}
