import server/scenarios { kill, run_command, start }
import ./helpers { log_in, sign_up, try_log_in, with_keeper, with_server }

with scenarios

test "starting with a keeper's name again changes nothing, and a new name adds a keeper" {
  with_keeper(() => {
    kim = log_in("kim")
    start(["KEEPER_NAME=KIM", "KEEPER_PASSWORD={each("another password", "")}"])
    expect kim.get("/contribute").contains("logged in as kim")
    expect try_log_in("kim", "another password").status() == 401

    start(["KEEPER_NAME=lee", "KEEPER_PASSWORD=lee password"])
    for name in ["kim", "lee"] {
      expect log_in(name).get("/contribute").contains("logged in as {name}")
    }
  })
}

test "the site refuses to start if it can't make the keeper, and says why" {
  with_server(() => {
    _ = sign_up("bob")
    kill()
    (given, reason) = each(
      ("KEEPER_NAME=bob KEEPER_PASSWORD=a-long-password", "an ordinary account's name"),
      ("KEEPER_NAME=BOB KEEPER_PASSWORD=a-long-password", "an ordinary account's name"),
      ("KEEPER_NAME=b\u{43E}b KEEPER_PASSWORD=a-long-password", "up to 64 ASCII letters"),
      ("KEEPER_NAME=kim KEEPER_PASSWORD=short", "has to be 8 to"),
      ("KEEPER_NAME=kim", "KEEPER_PASSWORD: it isn't set"),
      ("KEEPER_PASSWORD=a-long-password", "needs KEEPER_NAME"),
    )

    refused = run_command("PORT=8090 DATA=data {given}")
    expect refused.exit_code == 2 and refused.stderr.contains(reason)

    start([])
    expect try_log_in(each("bob", "kim"), "a-long-password").status() == 401
    expect log_in("bob").get("/contribute").contains("Upload a board")
  })
}
