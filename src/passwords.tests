// Each way of setting a password has to refuse what sign-up refuses.
import shlex
import server/scenarios { kill, start, start_command }
import ./helpers { log_in, publish, set_password, sign_up, try_log_in, with_keeper, with_server }

with scenarios

const reason = "can't be the name"

// Starts the site with a keeper's settings, and stops it again. Returns why it refused, if it did.
fn refusal_at_start(name: Str, password: Str, reset: Str = "") -> Text? {
  kill()
  keeper = "KEEPER_NAME={shlex.quote(name)} KEEPER_PASSWORD={shlex.quote(password)}"
  site = start_command("KEEPER_RESET={reset} {keeper}")
  exit_code = site.wait_for_exit(10s) else {
    expect site.stdout().starts_with("ready")
    site.signal(:term)
    expect site.wait_for_exit(1m) is not none
    return none
  }

  expect exit_code == 2
  site.stderr()
}

test "a keeper can't make an account's name its password" {
  with_keeper(() => {
    (kim, owner) = (log_in("kim"), sign_up("hobbyist42"))
    for password in ["hobbyist42", "HOBBYIST42", " hobbyist42"] {
      refusal = set_password(kim, "hobbyist42", password)
      expect refusal.status() == 400 and refusal.contains(reason)
      expect try_log_in("hobbyist42", password).status() == 401
    }

    expect owner.get("/contribute").contains("logged in as hobbyist42")
    expect try_log_in("hobbyist42", "hobbyist42 password").status() == 303

    expect set_password(kim, "hobbyist42", "hobbyist42 rocks").status() == 200
    expect try_log_in("hobbyist42", "hobbyist42 rocks").status() == 303
  })
}

test "a new keeper can't have their name as their password" {
  with_server(() => {
    expect refusal_at_start("kimberley", "KIMBERLEY") is some(why) and why.contains(reason)

    start([])
    expect try_log_in("kimberley", "KIMBERLEY").status() == 401
    publish(sign_up("ann"), ["board pi"])
  })
}

test "a reset can't make a keeper's name their password" {
  with_server(() => {
    start(["KEEPER_NAME=kimberley", "KEEPER_PASSWORD=kimberley password"])
    expect refusal_at_start("kimberley", " kimberley", "yes") is some(why) and why.contains(reason)

    start([])
    expect try_log_in("kimberley", " kimberley").status() == 401
    expect log_in("kimberley").get("/keeper").status() == 200
  })
}
