import tasks
import server/scenarios { anonymous, wait }
import ./helpers { cells_on, publish, shown_on, sign_up, upload_file, with_server }

with scenarios

test "an uploaded file joins the catalog, and uploading it again replaces it" {
  with_server(() => {
    ann = sign_up("ann")
    for file in ["board pi", "overlay pi", example, "board PI\nlabel i2c1"] {
      expect upload_file(ann, file).status() == 303
    }

    expect anonymous().get("/").contains(each(">1 board<", ">2 overlays<"))
    expect ann.get("/contribute").contains(">rtc-hat<")
    expect not sign_up("bo").get("/contribute").contains("<h2>Your")
  })
}

test "a file that doesn't parse is refused with its line" {
  with_server(() => {
    reply = upload_file(sign_up("ann"), "board pi\nlabel i2c1\nclaim <b>")
    expect reply.status() == 422 and reply.body.contains("Line 3: “&lt;b&gt;” isn")
    expect anonymous().get("/").contains("0 boards")
  })
}

test "a claim on another statement's line is refused, and the file that it would replace stays" {
  with_server(() => {
    ann = sign_up("ann")
    clock = "overlay clock\nlabel rtc\nclaim gpio4"
    publish(ann, ["board pi", "overlay fan\nclaim gpio4", clock])
    (file, line) = each(
      ("overlay clock\nlabel rtc claim gpio4", 2),
      ("overlay clock\ntitle Clock\nclaim gpio4 ref i2c1", 3),
    )

    reply = upload_file(ann, file)
    expect reply.status() == 422 and reply.contains("Line {line}: ")
    expect reply.contains("Start a new line") and reply.contains("in capitals")
    expect anonymous().get("/overlays/clock/file").body == clock
    expect shown_on("/stack?board=pi&overlay=clock&overlay=fan")[0] == "incompatible"
  })
}

test "an upload needs an account, a file, and a form on this site" {
  with_server(() => {
    ann = sign_up("ann")
    expect upload_file(anonymous(), "board pi").status() == 401
    expect upload_file(ann, "board pi", field: "other").status() == 400
    expect upload_file(ann.with_header("sec-fetch-site", "cross-site"), "board pi").status() == 403
    expect anonymous().get("/").contains("0 boards")
  })
}

test "pin groups match by name alone, as the upload form says" {
  with_server(() => {
    ann = sign_up("ann")
    expect ann.get("/contribute").body
      .contains("<code>gpio4</code> and <code>gpio_4</code> are different")
    publish(ann, [
      "board pi\nclaim gpio4",
      "overlay same\nclaim GPIO4",
      "overlay other\nclaim gpio_4",
    ])
    expect shown_on("/pairings/pi/same")[0] == "incompatible"
    expect shown_on("/pairings/pi/other") == ["compatible"]
  })
}

test "a file can be 256 KiB" {
  with_server(() => {
    ann = sign_up("ann")
    largest = "board pi\n#".pad_end(256 * 1024, 'x')
    expect upload_file(ann, largest).status() == 303
    expect upload_file(ann, "{largest}x").status() == 413
  })
}

test "when two contributors upload the same name at once, only one gets it" {
  with_server(() => {
    people = [sign_up("ann"), sign_up("bo")]
    statuses =
      simulate(only: [], () => tasks.map(people, it => upload_file(it, "board pi").status()))
    expect statuses.sorted() == [303, 409]
    for at, person in people {
      expect person.get("/contribute").contains("<h2>Your boards") == (statuses[at] == 303)
    }
  })
}

test "when a file is replaced twice at once, a visitor sees whole versions, and one of them stays" {
  with_server(() => {
    ann = sign_up("ann")
    labels = ["old", "one", "two"]
    files = labels.map(label => "overlay rtc\nref {label}")
    verdicts = labels.map<List<Text>>(label => [
      "incompatible",
      "Unresolved references",
      "{label}, needed by rtc",
    ])
    publish(ann, ["board pi", files[0]])

    _ = simulate(only: [], () => tasks.map_index(4, task => {
      match task {
        0 => expect files.has(anonymous().get("/overlays/rtc/file").body)
        1 | 2 => publish(ann, [files[task]])
        else => expect verdicts.has(cells_on("/matrix")["pi/rtc"])
      }

      task
    }))

    kept = files.find(anonymous().get("/overlays/rtc/file").body) else panic("it's no version")
    expect kept != 0
    expect shown_on("/pairings/pi/rtc") == verdicts[kept]
    expect cells_on("/matrix").get("pi/rtc") == verdicts[kept]
  })
}

test "a removal that's sent again can't remove the file of whoever takes the name meanwhile" {
  with_server(() => {
    (ann, bo) = (sign_up("ann"), sign_up("bo"))
    publish(ann, ["board pi"])

    // Bo tries until he has the name, and two of Ann's requests try until she's told it's his.
    removals = simulate(only: [], () => tasks.map_index(3, task => {
      var removed = 0
      for _ in 0..100 {
        if task == 1 {
          status = upload_file(bo, "board pi # Bo's").status()
          expect status is 303 | 409
          if status == 303 { return 0 }
        } else {
          status = ann.post("/boards/pi/remove", "", :form).status()
          if status == 403 { return removed }
          if status == 303 { removed += 1 } else { expect status == 404 }
          wait(10ms)
        }
      }

      panic("the name never became Bo's")
    }))

    expect removals.sum() == 1
    expect anonymous().get("/boards/pi/file").body == "board pi # Bo's"
  })
}
