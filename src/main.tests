// These tests run the real server on a simulated network, disk and clock.
import tasks
import server/access_test { Customer }
import server/request_search
import server/scenarios { TestClient, anonymous, power_loss, start }
import ./helpers {
  cells_on, log_in, press, publish, set_password, shown_on, sign_up, upload_file, with_keeper,
  with_server,
}

with scenarios

test "a new catalog is empty" {
  with_server(() => {
    expect anonymous().get("/").contains(each(">0 boards<", ">0 overlays<"))
  })
}

test "an unknown address gets a page that says so" {
  with_server(() => {
    reply = anonymous().get("/nowhere")
    expect reply.status() == 404 and reply.contains("<h1>Not found</h1>")
  })
}

test "a name that's too long to be a key finds nothing" {
  with_server(() => {
    publish(sign_up("ann"), ["board pi", "overlay rtc"])
    long = "x".repeat(20_000)
    expect anonymous().get("/boards/{long}").status() == 414  // the library's limit on a path
    expect anonymous().get("/boards?from={long}").contains("There are none here.")
    expect anonymous().get("/matrix?overlay={long}").contains("There are no pairings here.")
  })
}

test "a name in an address ignores case" {
  with_server(() => {
    ann = sign_up("ann")
    publish(ann, [
      "board bone",
      "board pi4\nclaim sd",
      "overlay fan",
      "overlay rtc\nref a\nclaim sd",
    ])
    for path in [
      "/boards/PI4",
      "/boards/Pi4/file",
      "/overlays/RTC",
      "/overlays/rtC/file",
      "/pairings/PI4/RTC",
      "/boards?from=PI4",
      "/overlays?from=RTC",
      "/matrix?board=PI4&overlay=RTC",
      "/stack?board=PI4&overlay=RTC",
      "/plan?from=PI4&overlay=RTC",
    ] {
      (reply, usual) = (anonymous().get(path), anonymous().get(path.lower_ascii()))
      expect reply.status() == 200 and reply.body == usual.body
    }

    expect anonymous().get("/boards/PI4/file").header("content-disposition").contains("pi4.txt")

    bo = sign_up("bo")
    for path in ["/boards/PI4", "/overlays/RTC"] {
      expect bo.post("{path}/remove", "", :form).status() == 403
      expect ann.post("{path}/remove", "", :form).status() == 303
      expect anonymous().get(path.lower_ascii()).status() == 404
    }
  })
}

fn every_page() -> List<Text> {
  paths = [
    "/", "/boards", "/overlays", "/boards/pi", "/boards/pi/file", "/overlays/rtc",
    "/overlays/rtc/file", "/matrix", "/pairings/pi/rtc", "/stack?board=pi&overlay=rtc&overlay=rtc",
    "/labels/i2c1", "/plan?board=pi&overlay=rtc", "/plan?overlay=rtc",
  ]

  paths.map(path => anonymous().get(path).body)
}

test "an upload that doesn't parse changes no page, even after a restart" {
  with_server(() => {
    ann = sign_up("ann")
    publish(ann, ["board pi\nlabel i2c1", "overlay rtc\nref i2c1\nclaim gpio4"])
    before = every_page()
    for heading in ["board pi", "overlay rtc", "board new", "overlay new"] {
      expect upload_file(ann, "{heading}\ntitle New\nclaim gpio4\nref spi0\noops").status() == 422
      expect every_page() == before
    }

    power_loss()
    start([])
    expect every_page() == before
  })
}

// This runs many times, each with a different crash, power loss or disk fault inside `simulate`.
test "whatever fails, an accepted upload is kept, and each entry's pages match its file" {
  set_time_limit(120s)
  with_server(() => {
    ann = sign_up("ann")
    publish(ann, ["board pi", "overlay rtc"])
    names = ["rtc", "fan"]
    replies = simulate(() => tasks.map(names, name => upload_file(ann, "overlay {name}\nref i2c1")))

    for at, name in names {
      download = anonymous().get("/overlays/{name}/file")
      cell = copy cells_on("/matrix").get("pi/{name}")
      if download.body == "overlay {name}\nref i2c1" {
        expect cell == ["incompatible", "Unresolved references", "i2c1, needed by {name}"]
        continue
      }

      expect replies[at].end is not :status(303)
      if name == "rtc" {
        expect download.body == "overlay rtc" and cell == ["compatible"]
      } else {
        expect download.status() == 404 and cell is none
      }
    }
  })
}

fn set_up_customer(name: Str) -> Customer { publishing_customer(name, sign_up(name)) }

fn set_up_approved_customer(name: Str) -> Customer {
  (kim, _) = (log_in("kim"), sign_up(name))
  for action in ["approve", "withdraw", "approve"] { press(kim, name, action) }
  expect set_password(kim, name, "{name} password").status() == 200
  Customer { ..publishing_customer(name, log_in(name)), staff: [kim], staff_only: ["/keeper/*"] }
}

fn publishing_customer(name: Str, owner: TestClient) -> Customer {
  spare = log_in(name)
  publish(owner, ["board {name}\nlabel i2c1", "overlay {name}\nref i2c1\nclaim gpio4"])
  for path in [
    "/boards/{name}",
    "/boards/{name}/file",
    "/overlays/{name}",
    "/overlays/{name}/file",
    "/labels/i2c1",
    "/pairings/{name}/{name}",
    "/plan?board={name}&overlay={name}",
    "/stack?board={name}&overlay={name}",
  ] {
    expect owner.get(path).status() == 200
  }

  Customer { people: [owner], leavers: [(spare, spare.new_request("POST", "/logout", ""))] }
}

// Anyone may read the catalog.
const public_routes: List<access_test.Exception> = [
  :shared("GET /"),
  :shared("GET /boards/*"),
  :shared("GET /overlays/*"),
  :shared("GET /pairings/*"),
  :shared("GET /labels/*"),
  :shared("GET /matrix"),
  :shared("GET /plan"),
  :shared("GET /stack"),
]

test "each route keeps one contributor from changing another's files" {
  set_time_limit(5m)

  // Nobody can use /keeper on this site, so the next test has it.
  access_test.run(with_server, set_up_customer, public_routes + [:untested("/keeper/*")])
}

test "on a site with a keeper, each route does too, and only the keeper can use /keeper" {
  set_time_limit(5m)
  access_test.run(with_keeper, set_up_approved_customer, public_routes)
}

// These send thousands of generated requests, and fail if one causes a panic or gets a 500.
test "no sequence of requests breaks a rule" (seed: request_search.Seed) {
  set_time_limit(120s)
  keeper_routes: List<Str> = [
    "POST /keeper/:id/approve",
    "POST /keeper/:id/withdraw",
    "POST /keeper/:id/password",
  ]
  request_search.run(with_server, seed, set_up_customer, except: keeper_routes)
}

test "no sequence of requests breaks a rule on a site with a keeper" (seed: request_search.Seed) {
  set_time_limit(120s)
  request_search.run(with_keeper, seed, set_up_approved_customer)
}
