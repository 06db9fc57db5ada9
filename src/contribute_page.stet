// The page where a contributor logs in and manages their files.
import error
import markup
import server/http { IfSignedIn, Request, Response, SignedIn }
import server/verbs { Verbs }
import ./accounts
import ./description { Kind }
import ./layout
import ./links
import ./state { database, keeper_role, State }
import ./uploads

pub fn add_routes(edit router: http.Router<Text>) {
  router.read("GET /contribute", show)
  router.write("POST /boards/:name/remove", remove_board)
  router.write("POST /overlays/:name/remove", remove_overlay)
}

fn show(visitor: IfSignedIn<Text>) -> Response {
  caller = visitor.caller else return layout.respond("Contribute", accounts.login_forms())
  member = error.found(database.members().get(caller.id))
  state = database.state()
  own_files = Kind.all.map(kind => own_list(kind, state.names_owned_by(member.id, kind)))
  var content = accounts.logout_form(member.name)
  if member.role >= keeper_role {
    content.add("<p>You're a keeper, so you can <a href='/keeper'>look after the accounts</a>.</p>")
  }

  if state.is_waiting(member.id, member.role) {
    content.add("<p>You're waiting for approval. You can upload once a keeper approves you.</p>")
  } else {
    content.add(uploads.upload_form())
  }

  content.add("{own_files}")
  layout.respond("Contribute", content)
}

fn own_list(kind: Kind, names: [Text]) -> Html {
  if names.is_empty() { return "" }

  items = names.map(name => own_item(kind, name))
  "<h2>Your {kind.plural}</h2><ul>{items}</ul>"
}

fn own_item(kind: Kind, name: Str) -> Html {
  """
    <li><form method="post" action="{links.removal(kind, name)}">
    {links.named(kind, name)} <button aria-label="Remove {name}">Remove</button>
    </form></li>
    """
}

fn remove_board(caller: SignedIn<Text>, request: Request, name: Str) -> Response {
  remove(caller, request, :board, name)
}

fn remove_overlay(caller: SignedIn<Text>, request: Request, name: Str) -> Response {
  remove(caller, request, :overlay, name)
}

fn remove(caller: SignedIn<Text>, request: Request, kind: Kind, name: Str) -> Response {
  claim before State.remove(_, _, its_kind, its_name) { its_kind == kind and its_name == name }

  database.write(request, caller, (state, tx) => {
    state.remove(tx, kind, name)
    http.redirect("/contribute")
  })
}
