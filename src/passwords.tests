// Each way of setting a password has to refuse what sign-up refuses.
import server/scenarios { start }
import ./helpers {
  keeper_settings, log_in, publish, refusal_at_start, set_password, sign_up, try_log_in,
  try_sign_up, with_keeper, with_server,
}

with scenarios

const own_name_reason = "can't be the name"

test "a keeper can't make an account's name its password" {
  with_keeper(() => {
    (kim, owner) = (log_in("kim"), sign_up("hobbyist42"))
    for password in ["hobbyist42", "HOBBYIST42", " hobbyist42"] {
      refusal = set_password(kim, "hobbyist42", password)
      expect refusal.status() == 400 and refusal.contains(own_name_reason)
      expect try_log_in("hobbyist42", password).status() == 401
    }

    expect owner.get("/contribute").contains("logged in as hobbyist42")
    expect try_log_in("hobbyist42", "hobbyist42 password").status() == 303

    expect set_password(kim, "hobbyist42", "hobbyist42 rocks").status() == 200
    expect try_log_in("hobbyist42", "hobbyist42 rocks").status() == 303
  })
}

test "a new keeper can't have their name as their password" {
  with_server(() => {
    expect refusal_at_start(keeper_settings("kimberley", "KIMBERLEY")) is some(why)
      and why.contains("KEEPER_PASSWORD: the password can't be the name that the account signs in")

    start([])
    expect try_log_in("kimberley", "KIMBERLEY").status() == 401
    publish(sign_up("ann"), ["board pi"])
  })
}

test "a reset can't make a keeper's name their password" {
  with_server(() => {
    start(["KEEPER_NAME=kimberley", "KEEPER_PASSWORD=kimberley password"])
    expect refusal_at_start(keeper_settings("kimberley", " kimberley", reset: "yes")) is some(why)
      and why.contains(own_name_reason)

    start([])
    expect try_log_in("kimberley", " kimberley").status() == 401
    expect log_in("kimberley").get("/keeper").status() == 200
  })
}

test "a keeper's name as the password doesn't stop a site that already has that keeper" {
  with_server(() => {
    expect refusal_at_start(keeper_settings("kimberley", "kimberley password")) is none
    expect refusal_at_start(keeper_settings("kimberley", "kimberley")) is none

    start([])
    expect try_log_in("kimberley", "kimberley").status() == 401
    expect log_in("kimberley").get("/keeper").status() == 200
  })
}

type Way = keepers_page | new_keeper | reset

// Tries one way to give a new account this password, and checks the outcome against sign-up's.
// Returns whether it was set.
fn check_against_sign_up(way: Way, name: Str, password: Str) -> Bool {
  refusal = refusal_of(way, name, password)
  start([])
  expect try_log_in(name, password).status() == if refusal is none { 303 } else { 401 }
  if refusal is not none and way != :new_keeper {
    expect log_in(name).get("/keeper").status() == if way == :reset { 200 } else { 403 }
  }

  // Sign-up judges a password before it finds that the name is taken.
  joined = try_sign_up(name, password)
  expect joined.status() == if refusal is none { 409 } else { 400 }

  why = refusal else return true
  if joined.contains(own_name_reason) {
    expect why.replace("&#39;", "'").contains(own_name_reason)
  } else if way == :keepers_page {
    expect why == joined.body
  }

  // An empty setting is unset, which keepers.tests covers.
  if way != :keepers_page and not password.is_empty() { expect why.contains("KEEPER_PASSWORD: ") }
  false
}

// The page or the message that refused the password, if it was refused.
fn refusal_of(way: Way, name: Str, password: Str) -> Text? {
  match way {
    :keepers_page => {
      _ = sign_up(name)
      reply = set_password(log_in("kim"), name, password)
      expect reply.status() is 200 | 400
      was_set = reply.status() == 200
      expect try_log_in(name, if was_set { password } else { "{name} password" }).status() == 303
      if was_set { none } else { reply.body }
    }
    :new_keeper => refusal_at_start(keeper_settings(name, password))
    :reset => {
      expect refusal_at_start(keeper_settings(name, "{name} password")) is none
      refusal_at_start(keeper_settings(name.upper_ascii(), password, reset: "yes"))
    }
  }
}

test "each way refuses a short, long or common password or the name, and takes the rest" {
  (password, is_good) = each(
    ("", false),
    ("1234567", false),
    ("7 chars", false),
    ("8 chars.", true),
    ("éééééé", false),
    ("ééééééé", false),
    ("iloveyou", false),
    ("password", false),
    ("kimberley", false),
    ("KimBerley", false),
    ("  spaces  ", true),
    ("e\u{301} and \0 too", true),
    ("x".repeat(4_097), false),
    ("xy".repeat(2_048), true),
    ("xy".repeat(2_048) + "z", false),
  )

  // A setting can't hold a zero byte.
  way = if password.has('\0') { Way.keepers_page } else { each(Way.all) }
  with_keeper(() => {
    expect check_against_sign_up(way, "kimberley", password) == is_good
    if is_good { expect try_sign_up("bob", password).status() == 303 }
  })
}

// The rest makes passwords that are close to each kind of bad one, and lets sign-up judge them.
table Stem | word: Str {
  own_name | "kristisson"
  common   | "password"
  short    | "kristis"
  good     | "kristissons"
}

table Padding | spelled: Str {
  nothing     | ""
  space       | " "
  no_break    | "\u{A0}"
  ideographic | "\u{3000}"
  zero_width  | "\u{200B}"
  accent      | "\u{301}"
}

// Each replaces some letters with another way to write them.
table Respelling | from: Str | to: Str {
  capital        | "s"       | "S"
  kelvin         | "k"       | "\u{212A}"
  sharp_s        | "ss"      | "ß"
  long_s         | "s"       | "ſ"
  dotless        | "i"       | "ı"
  dotted         | "i"       | "İ"
  added_dot      | "i"       | "I\u{307}"
  ligature       | "st"      | "\u{FB06}"
  full_width     | "k"       | "\u{FF4B}"
}

data Drawn { before: Padding, stem: Stem, respelling: Respelling?, after: Padding }

fn Drawn.spelled(self) -> Text {
  word = @respelling.map(it => @stem.word.replace(it.from, it.to)) else @stem.word
  "{@before.spelled}{word}{@after.spelled}"
}

test "each way sets just the passwords that sign-up takes" (way: Way, drawn: Drawn) {
  with_keeper(() => {
    _ = check_against_sign_up(way, "Kristisson", drawn.spelled())
  })
}

test "each way agrees with sign-up on every single change to the name, or to a common password" {
  stem = each(Stem.own_name, Stem.common).word
  passwords = Padding.all.map(it => "{it.spelled}{stem}")
    + Respelling.all.map(it => stem.replace(it.from, it.to))
  with_keeper(() => {
    _ = check_against_sign_up(each(Way.all), "Kristisson", each(passwords))
  })
}
