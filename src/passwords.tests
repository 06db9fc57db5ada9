// Each way of setting a password has to refuse what sign-up refuses.
import shlex
import server/scenarios { kill, program_is_running, start, start_command }
import ./helpers {
  log_in, publish, set_password, sign_up, try_log_in, try_sign_up, with_keeper, with_server,
}

with scenarios

const reason = "can't be the name"

// Starts the site with a keeper's settings, and stops it again. Returns why it refused, if it did.
fn refusal_at_start(name: Str, password: Str, reset: Str = "") -> Text? {
  if program_is_running() { kill() }
  keeper = "KEEPER_NAME={shlex.quote(name)} KEEPER_PASSWORD={shlex.quote(password)}"
  site = start_command("KEEPER_RESET={reset} {keeper}")
  exit_code = site.wait_for_exit(10s) else {
    expect site.stdout().starts_with("ready")
    site.signal(:term)
    expect site.wait_for_exit(1m) is not none
    return none
  }

  expect exit_code == 2
  site.stderr()
}

test "a keeper can't make an account's name its password" {
  with_keeper(() => {
    (kim, owner) = (log_in("kim"), sign_up("hobbyist42"))
    for password in ["hobbyist42", "HOBBYIST42", " hobbyist42"] {
      refusal = set_password(kim, "hobbyist42", password)
      expect refusal.status() == 400 and refusal.contains(reason)
      expect try_log_in("hobbyist42", password).status() == 401
    }

    expect owner.get("/contribute").contains("logged in as hobbyist42")
    expect try_log_in("hobbyist42", "hobbyist42 password").status() == 303

    expect set_password(kim, "hobbyist42", "hobbyist42 rocks").status() == 200
    expect try_log_in("hobbyist42", "hobbyist42 rocks").status() == 303
  })
}

test "a new keeper can't have their name as their password" {
  with_server(() => {
    expect refusal_at_start("kimberley", "KIMBERLEY") is some(why) and why.contains(reason)

    start([])
    expect try_log_in("kimberley", "KIMBERLEY").status() == 401
    publish(sign_up("ann"), ["board pi"])
  })
}

test "a reset can't make a keeper's name their password" {
  with_server(() => {
    start(["KEEPER_NAME=kimberley", "KEEPER_PASSWORD=kimberley password"])
    expect refusal_at_start("kimberley", " kimberley", "yes") is some(why) and why.contains(reason)

    start([])
    expect try_log_in("kimberley", " kimberley").status() == 401
    expect log_in("kimberley").get("/keeper").status() == 200
  })
}

test "a keeper's name as the password doesn't stop a site that already has that keeper" {
  with_server(() => {
    expect refusal_at_start("kimberley", "kimberley password") is none
    expect refusal_at_start("kimberley", "kimberley") is none

    start([])
    expect try_log_in("kimberley", "kimberley").status() == 401
    expect log_in("kimberley").get("/keeper").status() == 200
  })
}

// The rest draws passwords that are close to each kind of bad one, and lets sign-up judge them.
table Stem | word: Str {
  own_name | "kristisson"
  common   | "password"
  short    | "kristis"
  good     | "kristissons"
}

table Padding | spelled: Str {
  nothing     | ""
  space       | " "
  no_break    | "\u{A0}"
  ideographic | "\u{3000}"
  zero_width  | "\u{200B}"
  accent      | "\u{301}"
}

// Each replaces some letters with another way to write them.
table Respelling | from: Str | to: Str {
  capital        | "s"       | "S"
  kelvin         | "k"       | "\u{212A}"
  sharp_s        | "ss"      | "ß"
  long_s         | "s"       | "ſ"
  dotless        | "i"       | "ı"
  dotted         | "i"       | "İ"
  added_dot      | "i"       | "I\u{307}"
  ligature       | "st"      | "\u{FB06}"
  full_width     | "k"       | "\u{FF4B}"
}

data Drawn { before: Padding, stem: Stem, respelling: Respelling?, after: Padding }

fn Drawn.spelled(self) -> Text {
  word = @respelling.map(it => @stem.word.replace(it.from, it.to)) else @stem.word
  "{@before.spelled}{word}{@after.spelled}"
}

type Way = keepers_page | new_keeper | reset

// Tries one way to give Kristisson a password, and checks the outcome against sign-up's.
fn check_against_sign_up(way: Way, password: Str) {
  was_set = match way {
    :keepers_page => {
      _ = sign_up("Kristisson")
      status = set_password(log_in("kim"), "Kristisson", password).status()
      expect status is 200 | 400
      status == 200
    }
    :new_keeper => refusal_at_start("Kristisson", password) is none
    :reset => {
      expect refusal_at_start("Kristisson", "Kristisson password") is none
      refusal_at_start("KRISTISSON", password, reset: "yes") is none
    }
  }

  start([])
  expect try_log_in("Kristisson", password).status() == if was_set { 303 } else { 401 }
  if not was_set and way != :new_keeper {
    expect try_log_in("Kristisson", "Kristisson password").status() == 303
  }

  // Sign-up judges a password before it finds that the name is taken.
  joined = try_sign_up("Kristisson", password)
  expect joined.status() == if was_set { 409 } else { 400 }
}

test "each way sets just the passwords that sign-up takes" (way: Way, drawn: Drawn) {
  with_keeper(() => check_against_sign_up(way, drawn.spelled()))
}

test "each way agrees with sign-up on every single change to the name, or to a common password" {
  stem = each(Stem.own_name, Stem.common).word
  passwords = Padding.all.map(it => "{it.spelled}{stem}")
    + Respelling.all.map(it => stem.replace(it.from, it.to))
  with_keeper(() => check_against_sign_up(each(Way.all), each(passwords)))
}
