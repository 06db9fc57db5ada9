import server/scenarios { Reply, anonymous, as_user }
import ./helpers { publish, sign_up, with_server }

with scenarios

const rule =
  "up to 64 ASCII letters, digits, dots, dashes and underscores, and begins with a letter"

fn try_join(name: Str) -> Reply {
  anonymous().post("/join", "name={name.percent_encode()}&password=a+long+password", :form)
}

test "a name that could pass for another's is refused with the rule" {
  with_server(() => {
    _ = sign_up("ann")
    reply = try_join(each("\u{430}nn", "an n", "-ann"))  // The first has a Cyrillic "a".
    expect reply.status() == 400 and reply.contains(rule)
    publish(sign_up("Ann_2"), ["board pi"])
  })
}

// Mostly characters that a name may have, so that many names are good or nearly so.
type Piece = letter | capital | digit | dot | dash | underscore | thirty_more | any(Char)

fn Piece.spelled(self) -> Text {
  match self {
    :letter => "n"
    :capital => "Z"
    :digit => "0"
    :dot => "."
    :dash => "-"
    :underscore => "_"
    :thirty_more => "x".repeat(30)
    :any(character) => "{character}"
  }
}

fn check_name(name: Str) {
  first = "abcdefghijklmnopqrstuvwxyzABCDEFGHIJKLMNOPQRSTUVWXYZ0123456789"
  is_good = 1 <= name.size <= 64
    and first.bytes.has(name[0])
    and name.bytes.all(byte => "{first}._-".bytes.has(byte))

  reply = try_join(name)
  if is_good {
    expect as_user("new").with_login(reply).get("/contribute").contains("logged in as {name}.")
  } else {
    expect reply.status() == 400 and reply.contains(rule)
  }
}

test "a sign-up is accepted exactly when its name follows the rule" (pieces: List<Piece>) {
  with_server(() => check_name(pieces.map(piece => piece.spelled()).join("")))
}

test "the rule for names holds at its edges, and for each ASCII character" {
  with_server(() => {
    for name in ["", "a".repeat(64), "a".repeat(65), "José", "\u{212A}im", "a\u{200B}", "a.."] {
      check_name(name)
    }

    for byte in 0..128 {
      check_name("{Char(u8(byte))}x{byte}")
      check_name("y{byte}{Char(u8(byte))}")
    }
  })
}
