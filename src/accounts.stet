// Signing up, logging in and logging out. Only contributors need an account.
import error
import markup
import server/account
import server/http { Anyone, NoLimit, Request, Response, SignedIn }
import server/members
import server/verbs { Verbs }
import ./description
import ./state { database }

pub fn add_routes(edit router: http.Router<Text>) {
  router.write("POST /logout", log_out)

  // These hash a password, so they get a longer time limit.
  router.with(members.slow, group => {
    group.write("POST /join", join)
    group.write("POST /login", log_in)
  })
}

data Credentials is http.Form { name: Text, password: account.Password }

pub const name_rule: Literal = "A name has up to 64 ASCII letters, digits, dots, dashes and underscores, and begins with a letter or a digit."

// Whether a new account may have this name. It's the rule for a file's name, in either case.
// Logging in doesn't ask, since an older account may have any name.
pub fn is_good_name(name: Str) -> Bool { description.is_name(name.lower_ascii()) }

// server/members limits the rate of these two itself.
fn join(_: Anyone<NoLimit>, request: Request, form: Credentials) -> Response {
  if not is_good_name(form.name) { fail error.bad_request("{name_rule}") }

  login = members.Login(form.name, form.password)
  members.sign_up_and_log_in(request, login, database, (_, _) => http.redirect("/contribute"))
}

fn log_in(_: Anyone<NoLimit>, request: Request, form: Credentials) -> Response {
  login = members.Login(form.name, form.password)
  members.log_in(request, login, database, (_, _) => http.redirect("/contribute"))
}

fn log_out(caller: SignedIn<Text>, request: Request) -> Response {
  members.log_out(request, caller, database, http.redirect("/"))
}

pub fn login_forms() -> Html {
  """
    <p>Anyone can browse the catalog. To upload a file, log in or sign up.</p>
    <h2>Log in</h2>
    <form method="post" action="/login">
    <label>Name <input name="name" required autocomplete="username"></label>
    <label>Password
    <input name="password" type="password" required autocomplete="current-password"></label>
    <button>Log in</button>
    </form>
    <h2>Sign up</h2>
    <p>{name_rule}</p>
    <form method="post" action="/join">
    <label>Name, which is shown with your files
    <input name="name" required autocomplete="username"></label>
    <label>Password, of 8 characters or more
    <input name="password" type="password" required autocomplete="new-password"></label>
    <button>Sign up</button>
    </form>
    """
}

pub fn logout_form(name: Str) -> Html {
  """
    <form method="post" action="/logout">You're logged in as {name}. <button>Log out</button></form>
    """
}
