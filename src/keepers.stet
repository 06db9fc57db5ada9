// Makes a keeper's account as the site starts. There's no other way to become a keeper.
import settings
import server/members
import ./accounts
import ./state { database, keeper_role }

// Fails unless KEEPER_NAME is unset or ends up a keeper's name. The library would only warn, and a
// site that was meant to have a keeper would then let anyone upload.
pub fn add_from_settings() {
  name = settings.text("KEEPER_NAME") else {
    if not settings.has("KEEPER_PASSWORD") { return }
    fail settings.invalid("KEEPER_PASSWORD", "needs KEEPER_NAME too")
  }

  if database.members().by_name(name) is some(member) {
    if member.role >= keeper_role { return }
    fail settings.invalid("KEEPER_NAME", "is an ordinary account's name, so choose another")
  }

  if not accounts.is_good_name(name) {
    fail settings.invalid("KEEPER_NAME", "{accounts.name_rule}")
  }

  members.add_admin_from_env_with(
    "KEEPER_NAME",
    "KEEPER_PASSWORD",
    database,
    keeper_role,
    (draft, _) => draft.state.has_keeper = true,
  )

  if database.members().by_name(name) is none {
    fail settings.invalid(
      "KEEPER_NAME",
      "can't be made a keeper, so the site won't start after all",
    )
  }
}
