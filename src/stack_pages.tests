import server/scenarios { anonymous }
import ./helpers { publish, shown_on, sign_up, with_server }

with scenarios

const catalog: List<Text> = [
  "board pi\nlabel i2c1 uart0\nclaim sd",
  "overlay rtc\nref i2c1\nclaim gpio4",
  "overlay logger\nref spi0 i2c1 can0\nclaim sd gpio4",
]

test "a pairing that works is shown as compatible" {
  with_server(() => {
    publish(sign_up("ann"), catalog)
    expect shown_on("/pairings/pi/rtc") == ["compatible"]
  })
}

test "a failed pairing names its unresolved references and contested pin groups" {
  with_server(() => {
    publish(sign_up("ann"), catalog)
    expect shown_on("/pairings/pi/logger") == [
      "incompatible",
      "Unresolved references",
      "spi0, needed by logger",
      "can0, needed by logger",
      "Contested pin groups",
      "sd, claimed by the board pi and logger",
    ]
  })
}

test "a board with a dangling reference fails even an empty overlay" {
  with_server(() => {
    publish(sign_up("ann"), ["board module\nref carrier", "overlay empty"])
    expect shown_on("/pairings/module/empty")
      == ["incompatible", "Unresolved references", "carrier, needed by the board module"]
  })
}

test "a pairing that isn't a board and an overlay of the catalog isn't found" {
  with_server(() => {
    publish(sign_up("ann"), catalog)
    expect anonymous().get("/pairings/{each("pi/x", "x/rtc", "rtc/pi", "pi/pi")}").status() == 404
  })
}
