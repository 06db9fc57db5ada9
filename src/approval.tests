// Who may upload, on a site that has a keeper.
import tasks
import server/scenarios { anonymous, count_writes_containing, kill, start }
import ./helpers {
  accounts_on, form_for, keeper_settings, log_in, press, publish, refusal_at_start, shown_on,
  sign_up, upload_file, with_keeper,
}

with scenarios

test "an account can upload only while a keeper approves it" {
  with_keeper(() => {
    (kim, ann) = (log_in("kim"), sign_up("ann"))
    expect upload_file(ann, "board pi").status() == 403
    expect anonymous().get("/boards/pi").status() == 404
    expect ann.get("/contribute").contains("waiting for approval")
    expect accounts_on(kim).has("ann, 0, not approved")

    press(kim, "ann", "approve")
    expect not ann.get("/contribute").contains("waiting for approval")
    publish(ann, ["board pi\nlabel i2c1", "overlay rtc\nref i2c1"])
    expect shown_on("/pairings/pi/rtc") == ["compatible"]
    expect accounts_on(kim).has("ann, 2, approved")
    expect upload_file(sign_up("bob"), "board bone").status() == 403

    press(kim, "ann", "withdraw")
    expect upload_file(ann, "overlay rtc\nref spi0").status() == 403
    expect shown_on("/pairings/pi/rtc") == ["compatible"]

    // Her files are still hers.
    expect kim.post("/overlays/rtc/remove", "", :form).status() == 403
    expect upload_file(kim, "overlay rtc").status() == 409
    expect ann.get("/contribute").body.contains(`action="/overlays/rtc/remove"`)
    expect ann.post("/overlays/rtc/remove", "", :form).status() == 303
    publish(kim, ["overlay rtc"])
  })
}

test "an account that's waiting gets a 403 whatever it sends, and nothing is written to disk" {
  with_keeper(() => {
    publish(log_in("kim"), ["board pi # from-the-keeper"])
    ann = sign_up("ann")
    for file in ["board new", "board pi", "oops", "board new\n#".pad_end(256 * 1024, 'x')] {
      expect upload_file(ann, "{file} # from-a-stranger").contains("waiting for approval")
      expect upload_file(ann, file, field: each("file", "other")).status() == 403
    }

    expect ann.post("/upload", "not a form", :text).status() == 403
    expect upload_file(ann, "x".repeat(300 * 1024)).status() == 403
    expect upload_file(anonymous(), "board new").status() == 401
    expect count_writes_containing("from-the-keeper") > 0
    expect count_writes_containing("from-a-stranger") == 0
  })
}

test "approval is needed for good, even when the site starts without a keeper's settings" {
  with_keeper(() => {
    (ann, bob) = (sign_up("ann"), sign_up("bob"))
    press(log_in("kim"), "ann", "approve")
    kill()
    start(["KEEPER_NAME=", "KEEPER_PASSWORD="])
    publish(ann, ["board pi"])
    expect upload_file(bob, "board bone").status() == 403

    expect refusal_at_start(keeper_settings("bob", "a-long-password")) is not none
    start([])
    expect accounts_on(log_in("kim"))
      == ["kim, 0, keeper", "ann, 1, approved", "bob, 0, not approved"]
    expect bob.get("/keeper").status() == 403 and upload_file(bob, "board bone").status() == 403
  })
}

test "once approval has been withdrawn, no upload that was under way is saved" {
  with_keeper(() => {
    (kim, ann) = (log_in("kim"), sign_up("ann"))
    press(kim, "ann", "approve")
    withdrawal = form_for(kim, "ann", "withdraw")

    // The first task counts her files after the withdrawal, and the others count their uploads.
    counts = simulate(only: [], () => tasks.map_index(5, task => {
      if task == 0 {
        expect kim.post(withdrawal, "", :form).status() == 303
        return anonymous().get("/boards").body.count("<li>")
      }

      status = upload_file(ann, "board b{task}").status()
      expect status is 303 | 403
      if status == 303 { 1 } else { 0 }
    }))

    expect counts[1..].sum() == counts[0]
    expect accounts_on(kim).has("ann, {counts[0]}, not approved")
  })
}
