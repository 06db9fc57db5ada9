import tasks
import server/scenarios {
  anonymous, as_user, checkpoint, count_writes_containing, start, stored_rows,
}
import ./helpers {
  accounts_on, between, form_for, log_in, press, publish, set_password, sign_up, try_log_in,
  upload_file, with_keeper, with_server,
}

with scenarios

const new_password = "password=another+long+password"

test "an older account starts unapproved, and a keeper can approve it and withdraw that" {
  with_server(() => {
    (ann, _) = (sign_up("ann"), sign_up("bob"))
    publish(ann, ["board pi", "overlay rtc"])
    expect ann.get("/keeper").status() == 403

    start(["KEEPER_NAME=kim", "KEEPER_PASSWORD=kim password"])
    kim = log_in("kim")
    at_first: List<Text> = ["ann, 2, not approved", "bob, 0, not approved", "kim, 0, keeper"]
    expect accounts_on(kim) == at_first

    // A form that's sent twice does the same as once.
    approval = form_for(kim, "ann", "approve")
    for _ in 0..2 { expect kim.post(approval, "", :form).status() == 303 }
    expect accounts_on(kim) == ["ann, 2, approved", "bob, 0, not approved", "kim, 0, keeper"]

    withdrawal = form_for(kim, "ann", "withdraw")
    for _ in 0..2 { expect kim.post(withdrawal, "", :form).status() == 303 }
    expect accounts_on(kim) == at_first
  })
}

test "nobody but a keeper can see the page or send its forms" {
  with_keeper(() => {
    (kim, ann, bob) = (log_in("kim"), sign_up("ann"), sign_up("bob"))
    press(kim, "ann", "approve")
    forms = [
      form_for(kim, "bob", "approve"),
      form_for(kim, "ann", "withdraw"),
      form_for(kim, "ann", "password"),
    ]
    before = accounts_on(kim)

    expect kim.get("/contribute").body.contains("href='/keeper'")
    for (client, status) in [(ann, 403), (bob, 403), (anonymous(), 401)] {
      expect not client.get("/contribute").contains("/keeper")
      expect client.get("/keeper").status() == status
      for form in forms {
        expect client.post(form, new_password, :form).status() == status
      }
    }

    forged = kim.with_header("sec-fetch-site", "cross-site")
    for form in forms {
      expect forged.post(form, new_password, :form).status() == 403
    }

    expect accounts_on(kim) == before
    expect upload_file(bob, "board pi").status() == 403
    expect try_log_in("ann", "ann password").status() == 303
  })
}

test "the page's forms refuse a keeper's account, and one that doesn't exist" {
  with_keeper(() => {
    start(["KEEPER_NAME=lee", "KEEPER_PASSWORD=lee password"])
    kim = log_in("kim")
    expect not kim.get("/keeper").contains("<form")

    // No page shows a keeper's id, so these come from the library's table of members.
    ids = stored_rows("kit_people").map(member => member.key)
    expect ids.size == 2
    for action in ["approve", "withdraw", "password"] {
      for id in ids {
        expect kim.post("/keeper/{id}/{action}", new_password, :form).status() == 403
      }

      expect kim.post("/keeper/nobody/{action}", new_password, :form).status() == 404
    }

    expect accounts_on(kim) == ["kim, 0, keeper", "lee, 0, keeper"]
    for name in ["kim", "lee"] { expect try_log_in(name, "{name} password").status() == 303 }
  })
}

test "a password that's too short is refused before the account is looked for" {
  with_keeper(() => {
    kim = log_in("kim")
    refusal = kim.post("/keeper/nobody/password", "password=short", :form)
    expect refusal.status() == 400 and refusal.contains("at least 8 characters")
    expect kim.post("/keeper/nobody/password", new_password, :form).status() == 404
  })
}

test "the accounts come 200 to a page, and a form leads back to its own page" {
  with_keeper(() => {
    kim = log_in("kim")
    for number in 1..200 { _ = sign_up("user{number}") }
    expect accounts_on(kim).size == 200 and not kim.get("/keeper").contains("More accounts")

    _ = sign_up("last")
    expect accounts_on(kim).size == 200
    second = between(kim.get("/keeper").body, "rel='next' href='", "'")
    expect accounts_on(kim, second) == ["last, 0, not approved"]
    expect kim.post(form_for(kim, "last", "approve", second), "", :form).header("location")
      == second
    expect accounts_on(kim, second) == ["last, 0, approved"]

    expect kim.get("/keeper?after={each("nonsense", "%00", "z".repeat(20_000))}").status() == 200
  })
}

test "a keeper gives an account a new password, which ends the old one and its sessions" {
  with_keeper(() => {
    (kim, ann, bob) = (log_in("kim"), sign_up("ann"), sign_up("bob"))
    elsewhere = log_in("ann")
    press(kim, "ann", "approve")
    publish(ann, ["board pi"])

    since = checkpoint()
    refusal = set_password(kim, "ann", "short")
    expect refusal.status() == 400 and refusal.contains("at least 8 characters")
    expect ann.get("/contribute").contains("logged in as ann")

    expect set_password(kim, "ann", "another long password").contains("ann has a new password")
    for session in [ann, elsewhere] {
      expect session.post("/boards/pi/remove", "", :form).status() == 401
    }

    expect try_log_in("ann", "ann password").status() == 401
    expect accounts_on(kim).has("ann, 1, approved")
    expect bob.get("/contribute").contains("logged in as bob")

    publish(as_user("ann").with_login(try_log_in("ann", "another long password")), ["board pi #2"])
    expect anonymous().get("/boards/pi/file").body == "board pi #2"
    expect count_writes_containing("another long password") == 0
    expect since.places_reached("another long password").is_empty()
  })
}

test "a login or an upload that's under way doesn't outlast a new password" {
  with_keeper(() => {
    (kim, ann) = (log_in("kim"), sign_up("ann"))
    press(kim, "ann", "approve")
    form = form_for(kim, "ann", "password")

    replies = simulate(only: [], () => tasks.map_index(3, task => {
      if task == 0 { return try_log_in("ann", "ann password") }
      if task == 1 { return upload_file(ann, "board pi") }
      expect kim.post(form, new_password, :form).status() == 200
      anonymous().get("/boards/pi")
    }))

    if replies[0].status() == 303 {
      expect as_user("ann").with_login(replies[0]).get("/contribute").contains("Sign up")
    } else {
      expect replies[0].status() == 401
    }

    // The upload was saved before the password, or else never. One that's cut off gets a 403.
    expect (replies[1].status(), replies[2].status()) is (303, 200) | (401, 404) | (403, 404)
    expect anonymous().get("/boards/pi").status() == replies[2].status()
  })
}
