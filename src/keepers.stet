// Makes a keeper's account, or resets their password, as the site starts. There's no other way to
// do either.
import settings
import server/members
import server/rules
import ./accounts
import ./passwords
import ./state { database, keeper_role }

// Fails unless KEEPER_NAME is unset or ends up a keeper's name. The library would only warn, and a
// site that was meant to have a keeper would then let anyone upload.
pub fn add_from_settings() {
  // The library reads the password for itself, so it has to have been checked by then.
  claim before members.add_admin_from_env_with(_, _, _, _, _) { passwords.from_settings returned _ }

  name = settings.text("KEEPER_NAME") else {
    if not settings.has("KEEPER_PASSWORD") { return }
    fail settings.invalid("KEEPER_PASSWORD", "needs KEEPER_NAME too")
  }

  if database.members().by_name(name) is some(member) {
    if member.role >= keeper_role { return }
    fail settings.invalid("KEEPER_NAME", "is an ordinary account's name, so choose another")
  }

  if not accounts.is_good_name(name) {
    fail settings.invalid("KEEPER_NAME", "{accounts.name_rule}")
  }

  _ = passwords.from_settings(name)
  members.add_admin_from_env_with(
    "KEEPER_NAME",
    "KEEPER_PASSWORD",
    database,
    keeper_role,
    (draft, _) => draft.state.has_keeper = true,
  )

  if database.members().by_name(name) is none {
    fail settings.invalid(
      "KEEPER_NAME",
      "can't be made a keeper, so the site won't start after all",
    )
  }
}

// A keeper's name, and the password that they're to have.
pub type Reset { name: Text, password: settings.Secret }

// Returns none if KEEPER_RESET is unset. It doesn't need the site's data to be open.
pub fn reset_in_settings() -> Reset? {
  value = try settings.text("KEEPER_RESET")
  if value != "yes" {
    fail settings.invalid("KEEPER_RESET", "has to be yes, or else unset")
  }

  name =
    settings.text("KEEPER_NAME") else fail settings.invalid("KEEPER_RESET", "needs KEEPER_NAME too")

  password = passwords.from_settings(name)
    else fail settings.invalid("KEEPER_RESET", "needs KEEPER_PASSWORD too")

  Reset { name: copy Str(name), password }
}

// Gives a keeper a new password, which also ends their sessions.
pub fn reset_password(reset: Reset) {
  password = passwords.hash_setting(reset.password)
  database.change(rules.no_caller(), (state, tx) => {
    claim identical(state, old state)

    // The harm: a mistyped name locks a contributor out, or hands their files to someone else.
    claim before members.set_password(_, id, _, _, _) {
      last keeper_named(_, _) returned keeper and keeper.id == id and keeper.role >= keeper_role
    }

    keeper = keeper_named(tx.members, reset.name)
    passwords.set(edit tx, keeper, password, members.allowed_by_app())
  })

  Log.line("The keeper has a new password. Unset KEEPER_RESET, or each start will set it again.")
}

fn keeper_named(all: members.Members, name: Str) -> members.Member {
  if all.by_name(name) is some(member) and member.role >= keeper_role { return member }
  fail settings.invalid("KEEPER_NAME", "isn't a keeper's name, so nothing was reset")
}
