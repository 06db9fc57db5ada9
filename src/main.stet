// A web catalog of boards and overlays. NOTES.md lists the rules that must always hold.

import cores
import settings
import system
import server/account
import server/auth
import server/config
import server/http
import server/members
import server/saved_state
import ./accounts
import ./catalog_pages
import ./contribute_page
import ./keeper_page
import ./keepers
import ./layout
import ./matrix_page
import ./passwords
import ./plan_pages
import ./stack_pages
import ./state { database, keeper_role, State }
import ./uploads

// `uploads.accept` is the only way into the catalog, and it parses a file before it stores
// anything.
claim never uses State.save except [uploads.accept]

// And an entry only leaves it when its contributor asks.
claim never uses State.remove except [contribute_page.remove]

// Nobody signs up under a name with a space, a hidden character or a letter of another script, any
// of which could make it look like someone else's.
claim before members.sign_up_and_log_in(_, login, _, _) {
  every byte in login.name.bytes { byte is 'a'..='z' | 'A'..='Z' | '0'..='9' | '.' | '-' | '_' }
}

// And there's no other way to sign up.
claim never uses account.sign_up_with_rules except [members.sign_up_and_log_in]

// Apart from sign-up, a password is set in three ways, which passwords.tests compares with it. An
// account gets a new one on the keepers' page, or from a reset as the site starts.
claim never uses members.set_password except [passwords.set]
claim never uses passwords.set except [keeper_page.give_password, keepers.reset_password]

// And a new keeper gets their first as the site starts.
claim never uses members.add_account except [members.sign_up_and_log_in, keepers.add_from_settings]
claim never uses members.add_admin_from_env_with except [keepers.add_from_settings]

fn add_routes(edit router: http.Router<Text>) {
  // No request can reset a keeper's password.
  claim never uses keepers.reset_password

  accounts.add_routes(edit router)
  catalog_pages.add_routes(edit router)
  contribute_page.add_routes(edit router)
  keeper_page.add_routes(edit router)
  matrix_page.add_routes(edit router)
  plan_pages.add_routes(edit router)
  stack_pages.add_routes(edit router)
  uploads.add_routes(edit router)
}

fn sign_in(request: http.SignInRequest) -> auth.SignIn<Text> {
  members.identify_caller(request, database.members())
}

pub fn main() {
  system.private_file_modes()  // so that this machine's other users can't read what it saves
  host = settings.host("HOST") else "127.0.0.1"
  port = settings.port("PORT") else 8080
  http_config = http.Config { max_body: 65_536, staff_role: keeper_role }
  store_options = saved_state.Options { members: members.Options { token_transport: :cookie } }

  // Check the settings first, since opening the data may upgrade it, and that can't be undone.
  http_config.validate(host)
  reset = keepers.reset_in_settings()
  with saved_state.Store = database.open(store_options) {
    if reset is some(asked) { keepers.reset_password(asked) } else { keepers.add_from_settings() }
    cores.each(config.core_count(port), _ => {
      http.serve(
        host,
        port,
        http_config,
        sign_in,
        layout.error_page,
        add_routes,
        store: database.upkeep(),
      )
    })
  }
}
