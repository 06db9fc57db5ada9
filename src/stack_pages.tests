import server/scenarios { anonymous }
import ./helpers { clock_catalog, link_on, publish, shown_on, sign_up, with_server }

with scenarios

const catalog: List<Text> = [
  "board pi\nlabel i2c1 uart0\nclaim sd",
  "overlay rtc\nref i2c1\nclaim gpio4",
  "overlay logger\nref spi0 i2c1 can0\nclaim sd gpio4",
  "overlay mux\nref i2c1\nlabel mux0",
  "overlay sensor\nref mux0",
  "overlay fan\nclaim gpio4",
]

test "a pairing that works is shown as compatible" {
  with_server(() => {
    publish(sign_up("ann"), catalog)
    expect shown_on("/pairings/pi/rtc") == ["compatible"]
  })
}

test "a failed pairing names its unresolved references and contested pin groups" {
  with_server(() => {
    publish(sign_up("ann"), catalog)
    expect shown_on("/pairings/pi/logger") == [
      "incompatible",
      "Unresolved references",
      "spi0, needed by logger",
      "can0, needed by logger",
      "Contested pin groups",
      "sd, claimed by the board pi and logger",
    ]
  })
}

test "a board with a dangling reference fails even an empty overlay" {
  with_server(() => {
    publish(sign_up("ann"), ["board module\nref carrier", "overlay empty"])
    expect shown_on("/pairings/module/empty")
      == ["incompatible", "Unresolved references", "carrier, needed by the board module"]
  })
}

test "a pairing that isn't a board and an overlay of the catalog isn't found" {
  with_server(() => {
    publish(sign_up("ann"), catalog)
    expect anonymous().get("/pairings/{each("pi/x", "x/rtc", "rtc/pi", "pi/pi")}").status() == 404
  })
}

test "a pairing's page leads to the same stack on /stack" {
  with_server(() => {
    publish(sign_up("ann"), clock_catalog)
    expect link_on("/pairings/PI/rtc", "Stack more overlays on it") == "/stack?board=pi&overlay=rtc"
  })
}

test "a stack's order decides whether a reference resolves" {
  with_server(() => {
    publish(sign_up("ann"), catalog)
    expect shown_on("/stack?board=pi&overlay=mux&overlay=rtc&overlay=sensor") == ["compatible"]
    expect shown_on("/stack?board=pi&overlay=sensor&overlay=mux")
      == ["incompatible", "Unresolved references", "mux0, needed by sensor (overlay 1)"]
  })
}

test "two overlays that each fit the board can't share a pin group" {
  with_server(() => {
    publish(sign_up("ann"), catalog)
    second = each("fan", "rtc")
    expect shown_on("/stack?board=pi&overlay={second}") == ["compatible"]
    expect shown_on("/stack?board=pi&overlay=rtc&overlay=mux&overlay={second}") == [
      "incompatible",
      "Contested pin groups",
      "gpio4, claimed by rtc (overlay 1) and {second} (overlay 3)",
    ]
  })
}

test "the stack's form ignores case, spaces and blank fields" {
  with_server(() => {
    publish(sign_up("ann"), catalog)
    expect shown_on("/stack?board=Pi&overlay=&overlay=+LOGGER+&overlay=")
      == shown_on("/pairings/pi/logger")
  })
}

test "a stack that's unfinished or mistyped gets the form, and no verdict" {
  with_server(() => {
    publish(sign_up("ann"), catalog)
    (query, status, message) = each(
      ("", 200, "Choose a board"),
      ("overlay=rtc", 200, "Choose a board"),
      ("board=pi&overlay=", 200, "Choose the overlays"),
      ("board=po&overlay=rtc", 404, "no board “po”"),
      ("board=pi&overlay=rtc&overlay=%3Cb%3E", 404, "no overlay “&lt;b&gt;”"),
      ("board={"x".repeat(9_000)}", 404, "no board “xx"),
    )

    reply = anonymous().get("/stack?{query}")
    expect reply.status() == status and reply.body.contains(message)
    expect reply.body.contains("<option>sensor</option>")
    expect not reply.body.contains(`class="verdict`)
  })
}

test "a stack has at most 32 overlays" {
  with_server(() => {
    publish(sign_up("ann"), catalog)
    expect shown_on("/stack?board=pi{"&overlay=mux".repeat(32)}") == ["compatible"]
    expect anonymous().get("/stack?board=pi{"&overlay=mux".repeat(33)}").status() == 400
  })
}

test "an unresolved label is a link, except in the matrix, and a pin group isn't" {
  with_server(() => {
    publish(sign_up("ann"), catalog)
    page = anonymous().get(each("/pairings/pi/logger", "/stack?board=pi&overlay=logger")).body
    expect page.contains("<code><a href='/labels/spi0'>spi0</a></code>, needed by")
    expect page.contains("<code>sd</code>, claimed by")
    expect anonymous().get("/matrix").body.contains("<li><code>spi0</code>, needed by")
  })
}
