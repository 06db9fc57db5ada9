import server/scenarios { anonymous, as_user }
import ./helpers { credentials, publish, sign_up, try_sign_up, upload_file, with_server }

with scenarios

const rule =
  "up to 64 ASCII letters, digits, dots, dashes and underscores, and begins with a letter"

test "a contributor signs up, logs out and logs in again" {
  with_server(() => {
    var browser = anonymous().with_cookies()
    expect browser.get("/contribute").contains("Sign up")
    expect browser.post("/join", credentials("ann", "ann password")).contains("logged in as ann")

    _ = browser.post("/logout", "")
    expect browser.get("/contribute").contains("Sign up")
    expect browser.post("/login", credentials("ann", "a wrong guess")).status() == 401
    expect browser.post("/login", credentials("ann", "ann password")).contains("logged in as ann")
  })
}

test "nobody can sign up under another contributor's name" {
  with_server(() => {
    _ = sign_up("ann")
    expect try_sign_up("Ann", "another password").status() == 409
    expect helpers.log_in("ann").get("/contribute").contains("logged in as ann")
  })
}

test "a refused sign-up or login is explained in words" {
  with_server(() => {
    _ = sign_up("ann")
    (path, form, message) = each(
      ("/join", credentials("ann", "another password"), "has signed up with that name"),
      ("/join", credentials("bo", "short"), "at least 8 characters"),
      ("/join", credentials("a b/c", "another password"), "A name has up to 64 ASCII letters"),
      ("/login", credentials("ann", "a wrong guess"), "Wrong name or password"),
      ("/logout", "", "log in</a> first"),
    )

    expect anonymous().post(path, form, :form).body.contains(message)
  })
}

test "a session that has logged out can't upload or remove a file" {
  with_server(() => {
    ann = sign_up("ann")
    publish(ann, ["board pi # kept", "overlay pi # kept"])
    expect ann.post("/logout", "", :form).status() == 303
    expect upload_file(ann, "board pi").status() == 401
    for path in ["/boards/pi", "/overlays/pi"] {
      expect ann.post("{path}/remove", "", :form).status() == 401
      expect anonymous().get("{path}/file").body.ends_with("# kept")
    }

    // The old cookie doesn't get in the way of logging in again.
    expect ann.get("/contribute").contains("Sign up")
    expect ann.post("/login", credentials("ann", "ann password"), :form).status() == 303
  })
}

test "a name that could pass for another's is refused with the rule" {
  with_server(() => {
    _ = sign_up("ann")
    name = each("\u{430}nn", "an n", "-ann")  // The first has a Cyrillic "a".
    reply = try_sign_up(name, "a long password")
    expect reply.status() == 400 and reply.contains(rule)
    publish(sign_up("Ann_2"), ["board pi"])
  })
}

// Mostly characters that a name may have, so that many names are good or nearly so.
type Piece = letter | capital | digit | dot | dash | underscore | thirty_more | any(Char)

fn Piece.spelled(self) -> Text {
  match self {
    :letter => "n"
    :capital => "Z"
    :digit => "0"
    :dot => "."
    :dash => "-"
    :underscore => "_"
    :thirty_more => "x".repeat(30)
    :any(character) => "{character}"
  }
}

fn check_name(name: Str) {
  first = "abcdefghijklmnopqrstuvwxyzABCDEFGHIJKLMNOPQRSTUVWXYZ0123456789"
  is_good = 1 <= name.size <= 64
    and first.bytes.has(name[0])
    and name.bytes.all(byte => "{first}._-".bytes.has(byte))

  reply = try_sign_up(name, "a long password")
  if is_good {
    expect as_user("new").with_login(reply).get("/contribute").contains("logged in as {name}.")
  } else {
    expect reply.status() == 400 and reply.contains(rule)
  }
}

test "a sign-up is accepted exactly when its name follows the rule" (pieces: List<Piece>) {
  with_server(() => check_name(pieces.map(piece => piece.spelled()).join("")))
}

test "the rule for names holds at its edges, and for each ASCII character" {
  with_server(() => {
    for name in ["", "a".repeat(64), "a".repeat(65), "José", "\u{212A}im", "a\u{200B}", "a.."] {
      check_name(name)
    }

    for byte in 0..128 {
      check_name("{Char(u8(byte))}x{byte}")
      check_name("y{byte}{Char(u8(byte))}")
    }
  })
}
