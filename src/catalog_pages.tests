import tasks
import server/scenarios { anonymous }
import ./helpers { publish, sign_up, upload_file, with_server }

with scenarios

test "an upload leads to a page that shows what the file declares" {
  with_server(() => {
    reply = upload_file(sign_up("ann"), "overlay RTC\ntitle <Clock>\nlabel rtc0\nref i2c1")
    expect reply.header("location") == "/overlays/rtc"

    page = anonymous().get("/overlays/rtc").body
    expect page.contains("&lt;Clock&gt;") and page.contains("Uploaded by ann on 2027-03-01.")
    expect page.contains("declares</h2>\n<ul class='names'><li><code>rtc0</code></li></ul>")
    expect page.contains("claims</h2>\n<p>None.</p>")
    expect page.contains("refers to</h2>\n<ul class='names'><li><code>i2c1</code></li></ul>")
    expect anonymous().get(each("/boards/rtc", "/boards/rtc/file", "/overlays/x")).status() == 404
  })
}

test "a download is the latest file, byte for byte" {
  with_server(() => {
    latest = "\u{FEFF}board Pi  # é\r\nlabel gpio\r\n"
    publish(sign_up("ann"), ["board pi", "overlay pi", latest])
    expect anonymous().get("/boards/pi/file").body == latest
    expect anonymous().get("/overlays/pi/file").body == "overlay pi"
  })
}

// A replaced file is deleted, perhaps just after a download has looked it up. That gave a 503.
test "a download during a replacement gets a whole version of the file" {
  with_server(() => {
    ann = sign_up("ann")
    versions = List.filled_by(9, i => "board pi # version {i}")
    publish(ann, versions[..1])
    _ = simulate(only: [], () => tasks.map_index(9, task => {
      if task % 2 == 1 {
        publish(ann, versions[task..task + 2])
      } else {
        for _ in 0..10 { expect versions.has(anonymous().get("/boards/pi/file").body) }
      }

      task
    }))
  })
}

test "a long list goes on to a second page" {
  with_server(() => {
    expect anonymous().get("/boards").contains("There are none here.")
    ann = sign_up("ann")
    publish(ann, ["overlay rtc"] + List.filled_by(201, i => "board b{i.zero_pad(3)}"))

    first = anonymous().get("/boards").body
    expect first.count("<li>") == 200 and first.contains("href='/boards?from=b200'")
    second = anonymous().get("/boards?from=b200").body
    expect second.count("<li>") == 1 and second.contains("/boards/b200")
    expect not second.contains("rel='next'")
    expect anonymous().get("/overlays").body.count("<li>") == 1
  })
}
