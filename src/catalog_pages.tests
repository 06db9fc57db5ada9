import tasks
import server/scenarios { anonymous }
import ./helpers {
  clock_catalog, declarers_on, link_on, publish, relay_catalog, sign_up, upload_file, with_server,
}

with scenarios

test "an upload leads to a page that shows what the file declares" {
  with_server(() => {
    reply = upload_file(sign_up("ann"), "overlay RTC\ntitle <Clock>\nlabel rtc0\nref i2c1")
    expect reply.header("location") == "/overlays/rtc"

    page = anonymous().get("/overlays/rtc").body
    expect page.contains("&lt;Clock&gt;") and page.contains("Uploaded by ann on 2027-03-01.")
    for (heading, label) in [("declares", "rtc0"), ("refers to", "i2c1")] {
      link = "<a href='/labels/{label}'>{label}</a>"
      expect page.contains("{heading}</h2>\n<ul class='names'><li><code>{link}</code></li></ul>")
    }

    expect page.contains("claims</h2>\n<p>None.</p>")
    expect anonymous().get(each("/boards/rtc", "/boards/rtc/file", "/overlays/x")).status() == 404
  })
}

test "a download is the latest file, byte for byte" {
  with_server(() => {
    latest = "\u{FEFF}board Pi  # é\r\nlabel gpio\r\n"
    publish(sign_up("ann"), ["board pi", "overlay pi", latest])
    expect anonymous().get("/boards/pi/file").body == latest
    expect anonymous().get("/overlays/pi/file").body == "overlay pi"
  })
}

// A replaced file is deleted, perhaps just after a download has looked it up. That gave a 503.
test "a download during a replacement gets a whole version of the file" {
  with_server(() => {
    ann = sign_up("ann")
    versions = List.filled_by(9, i => "board pi # version {i}")
    publish(ann, versions[..1])
    _ = simulate(only: [], () => tasks.map_index(9, task => {
      if task % 2 == 1 {
        publish(ann, versions[task..task + 2])
      } else {
        for _ in 0..10 { expect versions.has(anonymous().get("/boards/pi/file").body) }
      }

      task
    }))
  })
}

test "an entry's page leads to its part of the matrix, and that leads back to the start" {
  with_server(() => {
    publish(sign_up("ann"), clock_catalog)
    for (page, corner) in [
      ("/boards/pi", "/matrix?board=pi&overlay="),
      ("/overlays/rtc", "/matrix?board=&overlay=rtc"),
    ] {
      expect link_on(page, "see what it works with") == corner
      expect link_on(corner, "Back to the start") == "/matrix"
    }

    expect link_on("/matrix", "Back to the start") is none
  })
}

test "each list gives an entry's title, escaped" {
  with_server(() => {
    publish(sign_up("ann"), clock_catalog)
    for path in ["/overlays", "/labels/time"] {
      expect anonymous().get(path).body.contains(">rtc</a> Clock &lt;v2&gt;</li>")
    }

    for path in ["/boards", "/labels/i2c1"] {
      expect anonymous().get(path).body.contains(">pi</a> Pi 4</li>")
    }
  })
}

test "a long list goes on to a second page" {
  with_server(() => {
    expect anonymous().get("/boards").contains("There are none here.")
    ann = sign_up("ann")
    publish(ann, ["overlay rtc"] + List.filled_by(201, i => "board b{i.zero_pad(3)}"))

    first = anonymous().get("/boards").body
    expect first.count("<li>") == 200 and first.contains("href='/boards?from=b200'")
    second = anonymous().get("/boards?from=b200").body
    expect second.count("<li>") == 1 and second.contains("/boards/b200")
    expect not second.contains("rel='next'")
    expect anonymous().get("/overlays").body.count("<li>") == 1
  })
}

test "a label's page lists the boards and then the overlays that declare it, in any case" {
  with_server(() => {
    publish(
      sign_up("ann"),
      relay_catalog + ["board zero\nlabel mux0 mux00", "overlay a\nlabel MUX0"],
    )
    expect declarers_on("/labels/xgpio") == ["/overlays/expander"]
    expect declarers_on("/labels/MUX0")
      == ["/boards/carrier", "/boards/zero", "/overlays/a", "/overlays/mux-a", "/overlays/mux-b"]
    expect not anonymous().get("/labels/mux0").body.contains("Nothing declares")
  })
}

test "a label that nothing declares gets a page that says so" {
  with_server(() => {
    publish(sign_up("ann"), relay_catalog)
    reply =
      anonymous().get("/labels/{each("gpio4", "mux", "%3Cb%3E", "%C3%A9", "x".repeat(2_000))}")
    expect reply.status() == 200 and reply.body.contains("Nothing declares this label.")
    expect not reply.body.contains(each("<li>", "<b>"))
  })
}

test "a label's list goes on to a second page, from either kind" {
  with_server(() => {
    board_count = each(1, 200, 201)
    boards = List.filled_by(board_count, i => "z{i.zero_pad(3)}")
    overlays = List.filled_by(202 - board_count, i => "a{i.zero_pad(3)}")
    ann = sign_up("ann")
    publish(ann, overlays.map(name => "overlay {name}\nlabel bus"))
    publish(ann, boards.map(name => "board {name}\nlabel bus"))

    listed = boards.map(name => "/boards/{name}") + overlays.map(name => "/overlays/{name}")
    expect declarers_on("/labels/bus") == listed[..200]
    second = link_on("/labels/bus", "More") else panic("there's a second page")
    expect declarers_on(second) == listed[200..] and link_on(second, "More") is none

    past_the_end = anonymous().get("/labels/bus?kind=overlay&from={"x".repeat(20_000)}")
    expect past_the_end.body.contains("There are no more here.")
  })
}
