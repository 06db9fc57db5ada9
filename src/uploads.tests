import tasks
import server/scenarios { anonymous }
import ./helpers { sign_up, upload_file, with_server }

with scenarios

test "an uploaded file joins the catalog, and uploading it again replaces it" {
  with_server(() => {
    ann = sign_up("ann")
    for file in ["board pi", "overlay pi", example, "board PI\nlabel i2c1"] {
      expect upload_file(ann, file).status() == 303
    }

    expect anonymous().get("/").contains(each(">1 board<", ">2 overlays<"))
    expect ann.get("/contribute").contains(">rtc-hat<")
    expect not sign_up("bo").get("/contribute").contains("<h2>Your")
  })
}

test "a file that doesn't parse is refused with its line" {
  with_server(() => {
    reply = upload_file(sign_up("ann"), "board pi\nlabel i2c1\nclaim <b>")
    expect reply.status() == 422 and reply.body.contains("Line 3: “&lt;b&gt;” isn")
    expect anonymous().get("/").contains("0 boards")
  })
}

test "an upload needs an account, a file, and a form on this site" {
  with_server(() => {
    ann = sign_up("ann")
    expect upload_file(anonymous(), "board pi").status() == 401
    expect upload_file(ann, "board pi", field: "other").status() == 400
    expect upload_file(ann.with_header("sec-fetch-site", "cross-site"), "board pi").status() == 403
    expect anonymous().get("/").contains("0 boards")
  })
}

test "a file can be 256 KiB" {
  with_server(() => {
    ann = sign_up("ann")
    largest = "board pi\n#".pad_end(256 * 1024, 'x')
    expect upload_file(ann, largest).status() == 303
    expect upload_file(ann, "{largest}x").status() == 413
  })
}

test "when two contributors upload the same name at once, only one gets it" {
  with_server(() => {
    people = [sign_up("ann"), sign_up("bo")]
    statuses =
      simulate(only: [], () => tasks.map(people, it => upload_file(it, "board pi").status()))
    expect statuses.sorted() == [303, 409]
    for at, person in people {
      expect person.get("/contribute").contains("<h2>Your boards") == (statuses[at] == 303)
    }
  })
}
