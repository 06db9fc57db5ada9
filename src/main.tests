// These tests run the real server on a simulated network, disk and clock.
import server/scenarios { anonymous }
import ./helpers { log_in, sign_up, with_server }

with scenarios

test "a new catalog is empty" {
  with_server(() => {
    expect anonymous().get("/").contains(each(">0 boards<", ">0 overlays<"))
  })
}

test "an unknown address gets a page that says so" {
  with_server(() => {
    reply = anonymous().get("/nowhere")
    expect reply.status() == 404 and reply.contains("<h1>Not found</h1>")
  })
}

test "a contributor signs up, logs out and logs in again" {
  with_server(() => {
    var browser = anonymous().with_cookies()
    expect browser.get("/contribute").contains("Sign up")
    expect browser.post("/join", "name=ann&password=ann+password").contains("logged in as ann")

    _ = browser.post("/logout", "")
    expect browser.get("/contribute").contains("Sign up")
    expect browser.post("/login", "name=ann&password=a+wrong+guess").status() == 401
    expect browser.post("/login", "name=ann&password=ann+password").contains("logged in as ann")
  })
}

test "nobody can sign up under another contributor's name" {
  with_server(() => {
    _ = sign_up("ann")
    expect anonymous().post("/join", "name=Ann&password=another+password", :form).status() == 409
    expect log_in("ann").get("/contribute").contains("logged in as ann")
  })
}
