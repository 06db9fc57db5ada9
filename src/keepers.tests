import server/scenarios { anonymous, as_user, power_loss, start }
import ./helpers {
  keeper_settings, log_in, publish, refusal_at_start, sign_up, try_log_in, upload_file, with_keeper,
  with_server,
}

with scenarios

test "starting with a keeper's name again changes nothing, and a new name adds a keeper" {
  with_keeper(() => {
    kim = log_in("kim")
    start(["KEEPER_NAME=KIM", "KEEPER_PASSWORD={each("another password", "")}"])
    expect kim.get("/contribute").contains("logged in as kim")
    expect try_log_in("kim", "another password").status() == 401

    start(["KEEPER_NAME=lee", "KEEPER_PASSWORD=lee password"])
    for name in ["kim", "lee"] {
      expect log_in(name).get("/contribute").contains("logged in as {name}")
    }
  })
}

test "the site refuses to start if it can't make the keeper, and says why" {
  with_server(() => {
    _ = sign_up("bob")
    (given, reason) = each(
      ("KEEPER_NAME=bob KEEPER_PASSWORD=a-long-password", "an ordinary account's name"),
      ("KEEPER_NAME=BOB KEEPER_PASSWORD=a-long-password", "an ordinary account's name"),
      ("KEEPER_NAME=b\u{43E}b KEEPER_PASSWORD=a-long-password", "up to 64 ASCII letters"),
      ("KEEPER_NAME=kim KEEPER_PASSWORD=short", "has to be 8 to"),
      ("KEEPER_NAME=kim", "KEEPER_PASSWORD: it isn't set"),
      ("KEEPER_PASSWORD=a-long-password", "needs KEEPER_NAME"),
    )

    expect refusal_at_start(given.words().map(it => "{it}")) is some(why) and why.contains(reason)

    start([])
    expect try_log_in(each("bob", "kim"), "a-long-password").status() == 401
    expect log_in("bob").get("/contribute").contains("Upload a board")
  })
}

test "a reset gives a keeper a new password, and ends the old one and their sessions" {
  with_keeper(() => {
    (kim, ann) = (log_in("kim"), sign_up("ann"))
    publish(kim, ["board pi"])
    name = each("kim", "KIM")
    start(["KEEPER_RESET=yes", "KEEPER_NAME={name}", "KEEPER_PASSWORD=another long password"])
    if each(false, true) {
      power_loss()
      start(["KEEPER_RESET=", "KEEPER_PASSWORD=kim password"])
    }

    expect kim.get("/keeper").status() == 401 and upload_file(kim, "board pi").status() == 401
    expect try_log_in("kim", "kim password").status() == 401
    expect ann.get("/contribute").contains("logged in as ann")

    rescued = as_user("kim").with_login(try_log_in("kim", "another long password"))
    expect rescued.get("/keeper").status() == 200
    publish(rescued, ["board pi\nlabel i2c1"])
    expect anonymous().get("/boards/pi/file").body == "board pi\nlabel i2c1"
  })
}

test "a reset that's refused changes nothing, and says why" {
  with_keeper(() => {
    (kim, ann) = (log_in("kim"), sign_up("ann"))
    (reset, name, password, reason) = each(
      ("yes", "ann", "a-long-password", "isn't a keeper's name"),
      ("yes", "lee", "a-long-password", "isn't a keeper's name"),
      ("yes", "", "a-long-password", "needs KEEPER_NAME"),
      ("yes", "kim", "", "needs KEEPER_PASSWORD"),
      ("yes", "kim", "short", "at least 8 characters"),
      ("no", "kim", "a-long-password", "has to be yes"),
      ("YES", "kim", "a-long-password", "has to be yes"),
      ("true", "lee", "a-long-password", "has to be yes"),
    )

    refusal = refusal_at_start(keeper_settings(name, password, reset))
    expect refusal is some(why) and why.contains(reason)

    start([])
    expect kim.get("/keeper").status() == 200 and ann.get("/keeper").status() == 403
    for known in ["kim", "ann"] { expect try_log_in(known, "{known} password").status() == 303 }
    for tried in ["kim", "ann", "lee"] { expect try_log_in(tried, password).status() == 401 }
  })
}
