import server/scenarios { anonymous }
import ./helpers { cells_on, publish, sign_up, upload_file, with_server }

with scenarios

test "a removed file leaves every page, and its name is free again" {
  with_server(() => {
    ann = sign_up("ann")
    publish(ann, ["board pi", "overlay rtc", "overlay pi"])
    expect cells_on("/matrix").keys() == ["pi/pi", "pi/rtc"]
    expect ann.get("/contribute").body.contains(`action="/overlays/pi/remove"`)

    expect ann.post("/overlays/pi/remove", "", :form).status() == 303
    expect cells_on("/matrix").keys() == ["pi/rtc"]
    for path in ["/overlays/pi", "/overlays/pi/file", "/pairings/pi/pi"] {
      expect anonymous().get(path).status() == 404
    }

    expect ann.post("/overlays/pi/remove", "", :form).status() == 404
    publish(sign_up("bo"), ["overlay pi"])
  })
}

test "nobody else can replace or remove a file" {
  with_server(() => {
    (ann, bo) = (sign_up("ann"), sign_up("bo"))
    publish(ann, ["board pi"])
    expect upload_file(bo, "board Pi\nlabel fake").status() == 409
    expect bo.post("/boards/pi/remove", "", :form).status() == 403
    expect anonymous().post("/boards/pi/remove", "", :form).status() == 401
    expect anonymous().get("/boards/pi/file").body == "board pi"
    expect ann.post("/boards/pi/remove", "", :form).status() == 303
  })
}
