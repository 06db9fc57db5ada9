import ./compatibility { layer }

fn overlay(name: Str, labels: [Name] = [], needs: [Name] = []) -> Overlay {
  Overlay { name, layer: layer(labels, needs: needs) }
}

fn names_in(lineup: Lineup) -> List<Text> { lineup.in_order().map(it => it.name) }

test "an overlay goes as soon as its references resolve, ahead of any that's later in line" {
  lineup = Lineup(layer(labels: ["i2c1"]), [
    overlay("relay", needs: ["xgpio"]),
    overlay("rtc", needs: ["i2c1"]),
    overlay("expander", labels: ["xgpio"], needs: ["mux0"]),
    overlay("mux", labels: ["mux0"], needs: ["i2c1"]),
    overlay("fan"),
  ])

  expect lineup.is_all_placed() and names_in(lineup) == ["rtc", "mux", "expander", "relay", "fan"]
}

test "overlays that need each other or themselves are left waiting, and come last" {
  lineup = Lineup(layer(labels: ["i2c1"]), [
    overlay("yin", labels: ["y"], needs: ["i2c1", "z"]),
    overlay("own", labels: ["x"], needs: ["x"]),
    overlay("fan"),
    overlay("yang", labels: ["z"], needs: ["y"]),
  ])

  expect not lineup.is_all_placed() and names_in(lineup) == ["fan", "yin", "own", "yang"]
  expect lineup.missing == [["z"], ["x"], [], ["y"]]
}

type Word = a | b | c | d
data Drawn { labels: List<Word>, needs: Word? }

fn Drawn.named(self, name: Str) -> Overlay {
  needs: List<Name> = if @needs is some(word) { [word.name] } else { [] }
  overlay(name, @labels.map<Name>(word => word.name), needs)
}

test "the order is that of taking the first that resolves from the whole line" (
  drawn: List<Drawn>,
) {
  board = layer(labels: ["a"])
  line = List.filled_by(drawn.size, at => drawn[at].named("o{at}"))
  var left = copy line, layers: List<Layer> = [board], names = List<Text>()
  while left.find_where(it => compatibility.judge(layers + [it.layer]).is_compatible())
      is some(at) {
    taken = left.remove(at)
    layers.push(taken.layer)
    names.push(taken.name)
  }

  lineup = Lineup(board, line)
  expect names_in(lineup) == names + left.map(it => it.name)
  expect lineup.is_all_placed() == left.is_empty()
}
