import tasks
import server/scenarios { anonymous }
import ./helpers {
  between, clock_catalog, crowd, left_out_on, link_on, plan_on, plans_on, publish, relay_catalog,
  shown_on, sign_up, with_server,
}

with scenarios

// The address of the plan for these overlays, which have spaces between them.
fn plan_for(board: Str, overlays: Str, without: Str = "") -> Text {
  fields =
    overlays.words().map(name => "&overlay={name}") + without.words().map(name => "&without={name}")
  "/plan?board={board}{fields.join("")}"
}

// What's in each of the form's "Leave out" fields.
fn leave_out_fields_on(path: Str) -> List<Text> {
  form = between(anonymous().get(path).body, `<form action="/plan">`, "</form>")
  fields = form.split_text(`<label>Leave out <input name="without"`)[1..]
  fields.map(field => between(field, `value="`, `"`))
}

// The address of each "Leave out" link, under the name of the overlay that it's beside.
fn leave_out_links_on(path: Str) -> Map<Text, Text> {
  items = anonymous().get(path).body.split_text("<li>").filter(it => it.contains(">Leave out</a>"))
  Map.of(items, item => {
    address = "/plan?{between(item, "href='/plan?", "'>Leave out<").replace("&amp;", "&")}"
    (between(item, ">", "<"), address)
  })
}

// The address that a browser asks for when it sends the page's form as it stands.
fn form_sent_from(path: Str) -> Text {
  form = between(anonymous().get(path).body, `<form action="/plan">`, "</form>")
  fields = form.split_text(`<input name="`)[1..]
    .map(input => { "{input.cut('"').0}={between(input, `value="`, `"`)}" })

  "/plan?{fields.join("&")}"
}

const offer = "Look for a plan that works"
const relay_on_pi = "mux-a (added, for mux0), expander (added, for xgpio), relay"
const relay_without_mux_a = "mux-b (added, for mux0), expander (added, for xgpio), relay"

test "a plan puts the chosen overlays in order, and links to them on /stack" {
  with_server(() => {
    publish(sign_up("ann"), relay_catalog)
    path = plan_for("pi", "relay rtc expander mux-b RELAY")
    expect plan_on(path) == "rtc, mux-b, expander, relay"

    stack = link_on(path, "Check this stack") else panic("a plan has that link")
    expect stack == "/stack?board=pi&overlay=rtc&overlay=mux-b&overlay=expander&overlay=relay"
    expect shown_on(stack) == ["compatible"]
  })
}

test "a plan marks each helper, with links to its labels that later overlays refer to" {
  with_server(() => {
    ann = sign_up("ann")
    publish(ann, relay_catalog)
    expect plan_on(plan_for("pi", "relay")) == relay_on_pi
    expect plan_on(plan_for("pi", "relay rtc"))
      == "rtc, mux-b (added, for mux0), expander (added, for xgpio), relay"
    expect link_on(plan_for("pi", "relay"), "mux0") == "/labels/mux0"

    // The board has i2c1 too. Only the overlay before the helper refers to `early`.
    publish(ann, [
      "overlay first\nlabel early",
      "overlay second\nref early",
      "overlay hub\nlabel spare usb early i2c1",
      "overlay disk\nref i2c1 usb",
    ])
    expect plan_on(plan_for("pi", "disk first second"))
      == "first, second, hub (added, for usb, i2c1), disk"
  })
}

test "no plan comes with the limit, and the reasons for the chosen overlays as far as they go" {
  with_server(() => {
    publish(sign_up("ann"), relay_catalog)
    path = plan_for("pico", "rtc fan")
    expect plan_on(path) == "no plan" and anonymous().get(path).contains("three helpers at most")
    expect shown_on(path) == [
      "incompatible",
      "Unresolved references",
      "i2c1, needed by rtc (overlay 2)",
      "Contested pin groups",
      "gpio4, claimed by fan (overlay 1) and rtc (overlay 2)",
    ]
    expect link_on(path, "i2c1") == "/labels/i2c1" and link_on(path, offer) is none
  })
}

test "a plan breaks a cycle, and follows a chain for three helpers" {
  with_server(() => {
    ann = sign_up("ann")
    publish(ann, relay_catalog + ["overlay yin\nlabel y\nref z", "overlay yang\nlabel z\nref y"])
    expect plan_on(plan_for("pi", "yang yin")) == "no plan"
    publish(ann, ["overlay seed\nlabel z"])
    expect plan_on(plan_for("pi", "yang yin")) == "seed (added, for z), yin, yang"

    publish(ann, ["overlay c1\nlabel l1"])
    for n in 2..=5 { publish(ann, ["overlay c{n}\nlabel l{n}\nref l{n - 1}"]) }
    middle = "c2 (added, for l2), c3 (added, for l3)"
    expect plan_on(plan_for("pi", "c4")) == "c1 (added, for l1), {middle}, c4"
    expect plan_on(plan_for("pi", "c5")) == "no plan"
    expect plan_on(plan_for("pi", "c5 c1")) == "c1, {middle}, c4 (added, for l4), c5"
  })
}

const sensors = "sensor1 sensor2 sensor3 sensor4 sensor5 sensor6 sensor7 sensor8"

// Eight sensors need i2c1, which pico lacks. A buffer declares it, but only passes it through.
fn sensor_catalog(buffers: Size) -> List<Text> {
  ["board pico\nlabel i2c0", "overlay hub\nlabel usb"]
    + sensors.words().map(name => "overlay {name}\nref i2c1")
    + List.filled_by(buffers, i => "overlay buffer{i + 1}\nref i2c1\nlabel i2c1")
}

test "overlays that pass a label through don't make a search give up" {
  with_server(() => {
    ann = sign_up("ann")
    publish(ann, sensor_catalog(buffers: each(6, 19)))
    publish(ann, ["overlay spi\nref usb\nlabel spi0", "overlay bridge\nref spi0\nlabel i2c1"])

    helpers = "pico: hub (added), spi (added), bridge (added)"
    expect plans_on(plan_for("", sensors)) == ["{helpers}, {sensors.replace(" ", ", ")}"]
    expect plans_on(plan_for("", "sensor1")) == ["{helpers}, sensor1"]
    expect plans_on(plan_for("", "sensor1", without: "hub")) == ["pico: no plan"]
  })
}

test "choosing an overlay from a label's page doesn't lose a small catalog's plan" {
  with_server(() => {
    publish(sign_up("ann"), sensor_catalog(buffers: 11) + ["overlay bridge\nref usb\nlabel i2c1"])
    plan = "pico: hub (added), bridge (added), {sensors.replace(" ", ", ")}"
    expect plans_on(plan_for("", sensors)) == [plan]
    expect plans_on(plan_for("", "{sensors} buffer1")) == ["{plan}, buffer1"]
  })
}

test "a search that's too large gives up, and naming a helper gets past that" {
  with_server(() => {
    publish(sign_up("ann"), ["board pi"] + crowd(250, _ => ""))
    path = plan_for("pi", "want")
    expect plan_on(path) == "gave up" and anonymous().get(path).contains("Try naming some")
    expect anonymous().get(path).contains("though that doesn't always work")
    expect plans_on("/plan?overlay=want") == ["pi: gave up"]
    expect link_on(path, "q") == "/labels/q"
    expect plan_on(plan_for("pi", "want q007"))
      == "q007, p001 (added, for p), r001 (added, for r), want"
  })
}

test "a search gives up between 130 and 131 choices for each helper, not counting those left out" {
  with_server(() => {
    ann = sign_up("ann")
    publish(ann, ["board pi"] + crowd(130, _ => ""))
    plan = "p001 (added, for p), q001 (added, for q), r001 (added, for r), want"
    expect plan_on(plan_for("pi", "want")) == plan

    for letter in ["p", "q", "r"] { publish(ann, ["overlay {letter}131\nlabel {letter}"]) }
    expect plan_on(plan_for("pi", "want")) == "gave up"
    expect plan_on(plan_for("pi", "want", without: "p131 q131 r131")) == plan
    expect plan_on(plan_for("pi", "want", without: "p131")) == "gave up"
  })
}

test "the plan's form ignores case, spaces, blank fields and repeats" {
  with_server(() => {
    publish(sign_up("ann"), relay_catalog)
    typed = anonymous().get("/plan?board=+Pi&overlay=&overlay=+RELAY+&overlay=rtc&overlay=relay")
    expect typed.body == anonymous().get(plan_for("pi", "relay rtc")).body
  })
}

test "a plan that's unfinished or mistyped gets the form, and no answer" {
  with_server(() => {
    publish(sign_up("ann"), relay_catalog)
    (query, status, message) = each(
      ("", 200, "Choose the overlays"),
      ("board=pi&overlay=", 200, "Choose the overlays"),
      ("board=po", 404, "no board “po”"),
      ("board=po&overlay=relay", 404, "no board “po”"),
      ("board=pi&overlay=relay&overlay=nosuch", 404, "no overlay “nosuch”"),
      ("board=pi&without=mux-a", 200, "Choose the overlays"),
      ("board=pi&overlay=relay&without=nosuch", 404, "no overlay “nosuch”"),
      ("board=pi&overlay=relay&without=pico", 404, "no overlay “pico”"),
      ("overlay=relay&without=mux-a&without=nosuch", 404, "no overlay “nosuch”"),
      ("without=%22%3E", 404, `value="&quot;&gt;"`),
      ("overlay=%3Cb%3E", 404, "no overlay “&lt;b&gt;”"),
      ("overlay={"x".repeat(9_000)}", 404, "no overlay “xx"),
    )

    reply = anonymous().get("/plan?{query}")
    expect reply.status() == status and reply.body.contains(message)
    expect reply.body.contains(`<form action="/plan">`) and reply.body.contains("<option>relay<")
    expect not between(reply.body, "<main>", "<form").contains("class=")
    expect not reply.body.contains("Left out:")
  })
}

test "up to 32 different overlays can be chosen" {
  with_server(() => {
    names = List.filled_by(33, i => "o{i}")
    publish(sign_up("ann"), ["board pi"] + names.map(name => "overlay {name}"))
    expect plan_on(plan_for("pi", "{names[..32].join(" ")} O1")) == names[..32].join(", ")
    expect anonymous().get(plan_for("pi", names.join(" "))).status() == 400
  })
}

test "without a board, each board has a row with its plan" {
  with_server(() => {
    publish(sign_up("ann"), relay_catalog)
    expect plans_on(each("/plan?overlay=relay", "/plan?board=+&overlay=RELAY&overlay=relay")) == [
      "carrier: expander (added), relay",
      "pi: mux-a (added), expander (added), relay",
      "pico: no plan",
    ]
  })
}

test "the boards' plans come 25 to a page" {
  with_server(() => {
    ann = sign_up("ann")
    publish(ann, ["overlay rtc", "overlay fan"])
    first = "/plan?overlay=rtc&overlay=fan"
    expect anonymous().get(first).contains("There are no boards here.")

    boards = List.filled_by(26, i => "b{i.zero_pad(2)}")
    publish(ann, boards.reversed().map(name => "board {name}"))
    rows = boards.map(name => "{name}: rtc, fan")
    second = link_on(first, "More boards") else panic("there's a second page")
    expect plans_on(first) == rows[..25] and plans_on(second) == rows[25..]
    expect link_on(second, "More boards") is none
  })
}

test "where the list of boards starts makes no difference to one board's page" {
  with_server(() => {
    publish(sign_up("ann"), clock_catalog)
    expect plan_on("/plan?board=pi&overlay=rtc&from=zz") == "rtc"
    expect anonymous().get("/plan?overlay=rtc&from=zz").contains("There are no boards here.")
  })
}

test "a plan that has been viewed shows each later upload or removal at once" {
  with_server(() => {
    ann = sign_up("ann")
    publish(ann, relay_catalog)
    before = plans_on("/plan?overlay=relay")

    publish(ann, ["overlay zcombo\nref i2c1\nlabel xgpio"])
    expect plan_on(plan_for("pi", "relay")) == "zcombo (added, for xgpio), relay"
    expect plans_on("/plan?overlay=relay")[1] == "pi: zcombo (added), relay"

    if each(false, true) {
      expect ann.post("/overlays/zcombo/remove", "", :form).status() == 303
    } else {
      publish(ann, ["overlay zcombo\nref spi0\nlabel xgpio"])
    }

    expect plan_on(plan_for("pi", "relay")) == relay_on_pi
    expect plans_on("/plan?overlay=relay") == before
  })
}

test "a plan that's made while helpers come and go is from one version of the catalog" {
  with_server(() => {
    ann = sign_up("ann")
    publish(ann, relay_catalog)
    plans: List<Text> = [relay_on_pi, "zcombo (added, for xgpio), relay"]
    _ = simulate(only: [], () => tasks.map_index(3, task => {
      for _ in 0..3 {
        if task == 1 {
          publish(ann, ["overlay zcombo\nref i2c1\nlabel xgpio"])
          expect ann.post("/overlays/zcombo/remove", "", :form).status() == 303
        } else {
          expect plans.has(plan_on(plan_for("pi", "relay")))
        }
      }

      task
    }))

    expect plan_on(plan_for("pi", "relay")) == relay_on_pi
  })
}

test "a pairing or a stack links to its plan if it's incompatible" {
  with_server(() => {
    publish(sign_up("ann"), relay_catalog)
    expect shown_on("/pairings/pi/relay")[0] == "incompatible"
    expect link_on("/pairings/pi/relay", "xgpio") == "/labels/xgpio"
    expect link_on("/pairings/PI/relay", offer) == plan_for("pi", "relay")
    expect link_on("/stack?board=pi&overlay=relay&overlay=&overlay=RTC", offer)
      == plan_for("pi", "relay rtc")
    expect link_on(each("/pairings/pi/rtc", "/stack?board=pi&overlay=rtc"), offer) is none
  })
}

test "an overlay's page links to its plans on all boards, and the menu links to /plan" {
  with_server(() => {
    publish(sign_up("ann"), relay_catalog)
    expect link_on("/overlays/RELAY", "See its plans on all boards") == "/plan?overlay=relay"
    expect link_on("/boards/pi", "See its plans on all boards") is none
    expect between(anonymous().get("/").body, "<nav>", "</nav>").contains(`href="/plan"`)
  })
}

test "a plan leaves out an overlay and says so, and the next request knows nothing of it" {
  with_server(() => {
    publish(sign_up("ann"), relay_catalog)
    (path, usual) = (plan_for("pi", "relay", without: "mux-a"), plan_for("pi", "relay"))
    expect plan_on(path) == relay_without_mux_a and left_out_on(path) == "Left out: mux-a"
    expect between(anonymous().get(path).body, "Left out:", `<ol class="plan">`)
      .contains("<a href='/overlays/mux-a'>mux-a</a>")
    expect shown_on(link_on(path, "Check this stack") else panic("it has one")) == ["compatible"]

    expect plan_on(usual) == relay_on_pi and left_out_on(usual) is none
    expect leave_out_fields_on(path) == ["mux-a", ""] and leave_out_fields_on(usual) == [""]
  })
}

test "if the rest can't make a plan, the reasons are the usual ones" {
  with_server(() => {
    publish(sign_up("ann"), relay_catalog)
    path = plan_for("pi", "relay rtc", without: "mux-b")
    expect plan_on(path) == "no plan"
    expect shown_on(path)
      == ["incompatible", "Unresolved references", "xgpio, needed by relay (overlay 2)"]
  })
}

test "a plan has the fewest helpers of those that aren't left out" {
  with_server(() => {
    publish(sign_up("ann"), relay_catalog + ["overlay zcombo\nref i2c1\nlabel xgpio"])
    expect plan_on(plan_for("pi", "relay", without: "fan")) == "zcombo (added, for xgpio), relay"
    expect plan_on(plan_for("pi", "relay", without: "zcombo")) == relay_on_pi

    path = plan_for("pi", "relay", without: "zcombo expander")
    expect plan_on(path) == "no plan" and left_out_on(path) == "Left out: zcombo, expander"
  })
}

test "an overlay that's both chosen and left out gets no plan, and the page says why" {
  with_server(() => {
    publish(sign_up("ann"), relay_catalog)
    path = plan_for("pi", "relay mux-a", without: "fan MUX-A")
    list = plan_for("", "relay mux-a", without: "fan MUX-A")
    expect plan_on(path) == "no plan"
    expect plans_on(list) == ["carrier: no plan", "pi: no plan", "pico: no plan"]

    page = anonymous().get(each(path, list)).body
    expect page.contains("“mux-a” is both chosen and left out") and page.count("is both") == 1
  })
}

test "every row leaves them out, on each page of the list" {
  with_server(() => {
    boards = List.filled_by(30, i => "z{(i + 1).zero_pad(2)}")
    publish(sign_up("ann"), relay_catalog + boards.map(name => "board {name}\nlabel i2c1"))
    like_pi = "mux-b (added), expander (added), relay"
    rows = ["carrier: expander (added), relay", "pi: {like_pi}", "pico: no plan"]
      + boards.map(name => "{name}: {like_pi}")

    first = "/plan?overlay=relay&without=mux-a"
    second = link_on(first, "More boards") else panic("there's a second page")
    expect plans_on(first) == rows[..25] and plans_on(second) == rows[25..]
    expect left_out_on(first) == "Left out: mux-a" and left_out_on(second) == "Left out: mux-a"
  })
}

test "what's left out ignores case, spaces, blank fields and repeats" {
  with_server(() => {
    publish(sign_up("ann"), relay_catalog)
    (typed, plain) = each(
      ("without=MUX-A&without=&without=+mux-a+", "mux-a"),
      ("without=rtc&without=Fan&without=RTC", "rtc fan"),
      ("without=&without=+", ""),
    )

    expect anonymous().get("{plan_for("pi", "relay")}&{typed}").body
      == anonymous().get(plan_for("pi", "relay", without: plain)).body
  })
}

test "up to 32 different overlays can be left out, and they don't count toward a stack's 32" {
  with_server(() => {
    names = List.filled_by(33, i => "n{(i + 1).zero_pad(2)}")
    idle = List.filled_by(29, i => "idle{i}")
    publish(sign_up("ann"), relay_catalog + (names + idle).map(name => "overlay {name}"))
    most = names[..32].join(" ")

    path = plan_for("pi", "relay", without: most)
    expect plan_on(path) == relay_on_pi and leave_out_fields_on(path) == names[..32]
    expect leave_out_links_on(path).is_empty()

    one_fewer = plan_for("pi", "relay", without: names[..31].join(" "))
    expect leave_out_fields_on(one_fewer) == names[..31] + [""]
    expect plan_on(leave_out_links_on(one_fewer)["mux-a"]) == relay_without_mux_a

    expect plan_on(plan_for("pi", "{idle.join(" ")} relay", without: "{most} N01"))
      == "{idle.join(", ")}, {relay_on_pi}"
    expect anonymous().get(plan_for("pi", "relay", without: names.join(" "))).status() == 400
  })
}

test "each helper's link leaves it out too, and clearing its field lets it back in" {
  with_server(() => {
    publish(sign_up("ann"), relay_catalog)
    offers = leave_out_links_on(plan_for("pi", "relay"))
    expect offers.keys() == ["mux-a", "expander"]
    expect offers["expander"] == plan_for("pi", "relay", without: "expander")
    expect plan_on(offers["mux-a"]) == relay_without_mux_a

    both = leave_out_links_on(offers["mux-a"])["mux-b"]
    expect left_out_on(both) == "Left out: mux-a, mux-b" and plan_on(both) == "no plan"
    expect shown_on(both) == ["incompatible", "Unresolved references", "xgpio, needed by relay"]
    expect leave_out_fields_on(both) == ["mux-a", "mux-b", ""]

    cleared = form_sent_from(both).replace("without=mux-a", "without=")
    expect plan_on(cleared) == relay_on_pi and left_out_on(cleared) == "Left out: mux-b"
  })
}

test "a link to leave a helper out keeps the chosen overlays as they were typed" {
  with_server(() => {
    publish(sign_up("ann"), relay_catalog)
    expect leave_out_links_on(plan_for("pi", "relay rtc expander", without: "mux-a"))
      == Map.of_pairs([("mux-b", plan_for("pi", "relay rtc expander", without: "mux-a mux-b"))])
  })
}

test "visitors who leave out different overlays at the same time change nothing for each other" {
  with_server(() => {
    publish(sign_up("ann"), relay_catalog)
    others: List<Text> = [
      "/plan?overlay=relay",
      "/stack?board=pi&overlay=mux-a&overlay=expander",
      "/labels/mux0",
      "/matrix",
    ]
    before = others.map(path => anonymous().get(path).body)
    visits: List<(Text, Text)> = [
      ("mux-a", relay_without_mux_a),
      ("", relay_on_pi),
      ("expander", "no plan"),
    ]

    _ = simulate(only: [], () => tasks.map_index(visits.size, task => {
      (without, plan) = visits[task]
      for _ in 0..2 { expect plan_on(plan_for("pi", "relay", without)) == plan }
      expect others.map(path => anonymous().get(path).body) == before
      task
    }))
  })
}
