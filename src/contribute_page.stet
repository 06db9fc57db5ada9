// The page where a contributor logs in and manages their files.
import error
import markup
import server/http { IfSignedIn, Response }
import server/verbs { Verbs }
import ./accounts
import ./description { Kind }
import ./layout
import ./links
import ./state { database }
import ./uploads

pub fn add_routes(edit router: http.Router<Text>) { router.read("GET /contribute", show) }

fn show(visitor: IfSignedIn<Text>) -> Response {
  caller = visitor.caller else return layout.respond("Contribute", accounts.login_forms())
  member = error.found(database.members().get(caller.id))
  state = database.state()
  own_files = Kind.all.map(kind => own_list(kind, state.names_owned_by(member.id, kind)))
  content: Html = "{accounts.logout_form(member.name)}{uploads.upload_form()}{own_files}"
  layout.respond("Contribute", content)
}

fn own_list(kind: Kind, names: [Text]) -> Html {
  if names.is_empty() { return "" }

  items = names.map(name => own_item(kind, name))
  "<h2>Your {kind.plural}</h2><ul>{items}</ul>"
}

fn own_item(kind: Kind, name: Str) -> Html { "<li>{links.named(kind, name)}</li>" }
