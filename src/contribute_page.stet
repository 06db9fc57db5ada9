// The page where a contributor logs in and manages their files.
import error
import server/http { IfSignedIn, Response }
import server/verbs { Verbs }
import ./accounts
import ./layout
import ./state { database }

pub fn add_routes(edit router: http.Router<Text>) { router.read("GET /contribute", show) }

fn show(visitor: IfSignedIn<Text>) -> Response {
  caller = visitor.caller else return layout.respond("Contribute", accounts.login_forms())
  member = error.found(database.members().get(caller.id))
  layout.respond("Contribute", accounts.logout_form(member.name))
}
