pub fn layer(labels: [Name] = [], claims: [Name] = [], needs: [Name] = []) -> Layer {
  Frozen.of(Description {
    labels: Set.of(labels),
    pin_groups: Set.of(claims),
    references: Set.of(needs),
  })
}

test "a reference resolves to a label on the board" {
  board = layer(labels: ["i2c1"])
  expect judge([board, layer(needs: ["i2c1"])]).is_compatible()
  expect judge([board, layer(needs: ["spi0", "i2c1", "can0"])]).unresolved
    == [Unresolved { position: 1, label: "spi0" }, Unresolved { position: 1, label: "can0" }]
}

test "a reference resolves to an earlier overlay, and not to a later one" {
  (mux, sensor) = (layer(labels: ["mux0"]), layer(needs: ["mux0"]))
  expect judge([layer(), mux, layer(), sensor]).is_compatible()
  expect judge([layer(), sensor, mux]).unresolved == [Unresolved { position: 1, label: "mux0" }]
}

test "an overlay's own label doesn't resolve its reference" {
  expect not judge([layer(), layer(labels: ["a"], needs: ["a"])]).is_compatible()
}

test "a board's reference resolves only to its own labels" {
  expect judge([layer(labels: ["a"], needs: ["a"]), layer()]).is_compatible()
  expect judge([layer(needs: ["a"]), layer(labels: ["a"])]).unresolved
    == [Unresolved { position: 0, label: "a" }]
}

test "a pin group isn't a label" {
  expect not judge([layer(claims: ["a"]), layer(needs: ["a"])]).is_compatible()
  expect judge([layer(labels: ["a"]), layer(claims: ["a"])]).is_compatible()
}

test "each later claim on a pin group is contested by the first" {
  uart = layer(claims: ["uart0"])
  expect judge([layer(), uart, layer(claims: ["spi0"]), uart, uart]).contested == [
    Contested { position: 3, pin_group: "uart0", holder: 1 },
    Contested { position: 4, pin_group: "uart0", holder: 1 },
  ]
}

test "an overlay can't claim a pin group that the board claims" {
  expect judge([layer(claims: ["sd"]), layer(claims: ["sd"])]).contested
    == [Contested { position: 1, pin_group: "sd", holder: 0 }]
}

test "two layers may declare the same label" {
  expect judge([layer(labels: ["a"]), layer(labels: ["a"]), layer(needs: ["a"])]).is_compatible()
}
