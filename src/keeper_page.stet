// The page where a keeper looks after the accounts.
import error
import markup
import server/http { Request, Response, Staff }
import server/members { Member }
import server/verbs { Verbs }
import ./layout
import ./links
import ./passwords
import ./state { database, keeper_role, State }

const page_size = 200

// The server's staff are the keepers, so the library refuses anyone else.
pub fn add_routes(edit router: http.Router<Text>) {
  claim before http.Router.adds(_, route, _) { route.entry is :staff }

  router.read("GET /keeper", show)
  router.write("POST /keeper/:id/approve", approve)
  router.write("POST /keeper/:id/withdraw", withdraw)
  router.with(members.slow, group => group.write("POST /keeper/:id/password", give_password))
}

// Which page of the list a keeper is on. Each form has it too, so as to lead back there.
data Position is http.Query { after: Text = "" }

fn show(_: Staff<Text>, position: Position) -> Response {
  page = database.members().list(position.after, page_size)
  state = database.state()
  rows = page.items.map(member => row(state, member, position))
  var content: Html = """
    <p>Only keepers and approved accounts can upload. The oldest account comes first. A new password
    logs an account out everywhere, and leaves its files and its approval as they are.</p>
    <table>
    <thead><tr><th>Account</th><th>Files</th><th colspan="2">Standing</th>
    <th>New password, of 8 characters or more</th></tr></thead>
    <tbody>{rows}</tbody>
    </table>
    """

  if page.next is some(next) {
    content.add("<p><a rel='next' href='{links.accounts(next)}'>More accounts</a></p>")
  }

  layout.respond("Accounts", content)
}

fn row(state: State, member: Member, position: Position) -> Html {
  standing: Html = if member.role >= keeper_role {
    "<td>keeper</td>"
  } else if state.is_approved(member.id) {
    "<td>approved</td>{forms(member, "withdraw", "Withdraw approval", position)}"
  } else {
    "<td>not approved</td>{forms(member, "approve", "Approve", position)}"
  }

  "<tr><th scope='row'>{member.name}</th><td>{state.count_owned_by(member.id)}</td>{standing}</tr>"
}

// The cells with the button that changes an account's approval, and the form for its password.
fn forms(member: Member, action: Str, caption: Str, position: Position) -> Html {
  """
    <td><form method="post" action="{links.account_form(member.id, action, position.after)}">
    <button aria-label="{caption}: {member.name}">{caption}</button>
    </form></td>
    <td><form method="post" action="{links.account_form(member.id, "password", position.after)}">
    <input name="password" type="password" required autocomplete="new-password"
    aria-label="New password for {member.name}">
    <button>Set password</button>
    </form></td>
    """
}

fn approve(keeper: Staff<Text>, request: Request, id: Str, position: Position) -> Response {
  set_approved(keeper, request, id, true, position)
}

fn withdraw(keeper: Staff<Text>, request: Request, id: Str, position: Position) -> Response {
  set_approved(keeper, request, id, false, position)
}

fn set_approved(
  keeper: Staff<Text>,
  request: Request,
  id: Str,
  is_approved: Bool,
  position: Position,
) -> Response {
  database.write(request, keeper, (state, tx) => {
    _ = ordinary_account(tx.members, id)
    state.set_approved(tx, id, is_approved)
    http.redirect(links.accounts(position.after))
  })
}

// It's Text because `passwords.hash` doesn't take an `account.Password`.
data NewPassword is http.Form { password: Text }

fn give_password(
  keeper: Staff<Text>,
  request: Request,
  id: Str,
  position: Position,
  form: NewPassword,
) -> Response {
  password = passwords.hash(form.password)
  database.write(request, keeper, (state, tx) => {
    claim identical(state, old state)

    member = ordinary_account(tx.members, id)
    passwords.set(edit tx, member, password, members.as_staff(keeper))
    content: Html = """
      <p>{member.name} has a new password, and has been logged out everywhere.</p>
      <p><a href="{links.accounts(position.after)}">Back to the accounts</a></p>
      """

    layout.respond("The password was set", content)
  })
}

fn ordinary_account(all: members.Members, id: Str) -> Member {
  member = all.get(id) else fail error.not_found("There's no such account.")
  if member.role >= keeper_role { fail error.forbidden("A keeper's account can't be changed.") }
  member
}
