// Who may upload, on a site that has a keeper.
import server/scenarios { anonymous }
import ./helpers {
  accounts_on, log_in, press, publish, shown_on, sign_up, upload_file, with_keeper,
}

with scenarios

test "an account can upload only while a keeper approves it" {
  with_keeper(() => {
    (kim, ann) = (log_in("kim"), sign_up("ann"))
    expect upload_file(ann, "board pi").status() == 403
    expect anonymous().get("/boards/pi").status() == 404
    expect ann.get("/contribute").contains("waiting for approval")
    expect accounts_on(kim).has("ann, 0, not approved")

    press(kim, "ann", "approve")
    expect not ann.get("/contribute").contains("waiting for approval")
    publish(ann, ["board pi\nlabel i2c1", "overlay rtc\nref i2c1"])
    expect shown_on("/pairings/pi/rtc") == ["compatible"]
    expect accounts_on(kim).has("ann, 2, approved")
    expect upload_file(sign_up("bob"), "board bone").status() == 403

    press(kim, "ann", "withdraw")
    expect upload_file(ann, "overlay rtc\nref spi0").status() == 403
    expect shown_on("/pairings/pi/rtc") == ["compatible"]

    // Her files are still hers.
    expect kim.post("/overlays/rtc/remove", "", :form).status() == 403
    expect upload_file(kim, "overlay rtc").status() == 409
    expect ann.get("/contribute").body.contains(`action="/overlays/rtc/remove"`)
    expect ann.post("/overlays/rtc/remove", "", :form).status() == 303
    publish(kim, ["overlay rtc"])
  })
}
