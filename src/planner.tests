import ./helpers { crowd, relay_catalog }
import ./state { catalog_of }

// Returns the names in a plan, with a space between them, or else "no plan" or "gave up".
pub fn planned(
  state: State,
  board: Str,
  chosen: [Text],
  left_out: [Text] = [],
  limit: Size = max_steps,
) -> Text {
  match plan(state, PlanQuestion(board, chosen, left_out), limit) {
    :plan(stack) => stack.map(overlay => overlay.name).join(" ")
    :no_plan => "no plan"
    :gave_up => "gave up"
  }
}

fn on_pi(files: [Text], chosen: [Text], left_out: [Text] = []) -> Text {
  planned(catalog_of(relay_catalog + files), "pi", chosen, left_out)
}

test "a plan has the helpers that are needed, and avoids one whose pin group is taken" {
  expect on_pi([], ["relay", "rtc", "expander", "mux-b"]) == "rtc mux-b expander relay"
  expect on_pi([], ["relay"]) == "mux-a expander relay"
  expect on_pi([], ["relay", "rtc"]) == "rtc mux-b expander relay"
}

test "fewer helpers beat earlier names" {
  expect on_pi(["overlay zcombo\nref i2c1\nlabel xgpio"], ["relay"]) == "zcombo relay"
}

test "a tie goes by the helpers' sorted names, and not by the order in which they're found" {
  files: List<Text> = [
    "overlay want\nref p",
    "overlay b\nlabel p\nref for-b",
    "overlay c\nlabel for-b",
    "overlay z\nlabel p\nref for-z",
    "overlay a\nlabel for-z",
  ]

  expect on_pi(files, ["want"]) == "a z want"
}

test "no helper mends a contested pin group or a board's own reference" {
  expect on_pi([], ["rtc", "fan"]) == "no plan"
  expect on_pi(["board pi\nclaim gpio4"], ["fan"]) == "no plan"
  expect on_pi(["board pi\nlabel i2c1\nref mux0"], [each("fan", "mux-b")]) == "no plan"
}

test "a helper can break a cycle, even with a label that's already in the stack" {
  cycle: List<Text> = ["overlay yin\nlabel y\nref z", "overlay yang\nlabel z\nref y"]
  expect on_pi(cycle, ["yang", "yin"]) == "no plan"
  expect on_pi(cycle + ["overlay seed\nlabel z"], ["yang", "yin"]) == "seed yin yang"
  expect on_pi(["overlay own\nlabel x\nref x", "overlay seed\nlabel x"], ["own"]) == "seed own"
}

test "a plan has three helpers at most" {
  chain = ["overlay c1\nlabel l1"]
    + List.filled_by(4, i => "overlay c{i + 2}\nlabel l{i + 2}\nref l{i + 1}")
  expect on_pi(chain, ["c4"]) == "c1 c2 c3 c4"
  expect on_pi(chain, ["c5"]) == "no plan"
  expect on_pi(chain, ["c5", "c1"]) == "c1 c2 c3 c4 c5"
}

test "a plan has 32 overlays at most" {
  (count, last, rest) = each(
    (29, "relay", "mux-a expander relay"),
    (30, "relay", ""),
    (30, "expander", "mux-a expander"),
    (31, "expander", ""),
    (31, "rtc", "rtc"),
  )

  idle = List.filled_by(count, i => "idle{i}")
  expected = if rest.is_empty() { "no plan" } else { "{idle.join(" ")} {rest}" }
  expect on_pi(idle.map(name => "overlay {name}"), idle + [last]) == expected
}

test "a search with no steps to spend only gives up if it needs a helper" {
  state = catalog_of(relay_catalog)
  expect planned(state, "pi", ["relay", "expander", "mux-a"], limit: 0) == "mux-a expander relay"
  expect planned(state, "pi", ["relay"], limit: 0) == "gave up"
}

test "overlays that nothing refers to don't make a search give up" {
  idle = List.filled_by(2_000, i => "overlay idle{i}\nlabel unused{i}")
  files = crowd(20, name => if name is "q020" | "r020" { "" } else { "claim busy" })
  expect on_pi(files + idle, ["want"]) == "p001 q020 r020 want"
}

test "a hundred choices for each of three helpers aren't too many, but 600 that clash are" {
  expect on_pi(crowd(100, _ => ""), ["want"]) == "p001 q001 r001 want"
  expect on_pi(crowd(500, _ => "claim busy"), ["want"]) == "no plan"
  expect on_pi(crowd(600, _ => "claim busy"), ["want"]) == "gave up"
}

test "a chain of three helpers with a hundred choices each gets a plan, or no plan" {
  var files: List<Text> = [
    "board pi\nlabel i2c1",
    "board pico\nlabel i2c0",
    "overlay relay\nref xgpio",
  ]
  for number in 0..100 {
    files.push("overlay expander{number.zero_pad(2)}\nlabel xgpio\nref mux0")
    files.push("overlay mux{number.zero_pad(2)}\nlabel mux0\nref bus")
    files.push("overlay shifter{number.zero_pad(2)}\nlabel bus\nref i2c1")
  }

  state = catalog_of(files)
  expect planned(state, "pi", ["relay"]) == "shifter00 mux00 expander00 relay"
  expect planned(state, "pico", ["relay"]) == "no plan"
}

test "the one helper in forty whose references resolve is found" {
  files =
    crowd(40, name => if name.starts_with("r") and name != "r040" { "ref absent" } else { "" })
  expect on_pi(files, ["want"]) == "p001 q001 r040 want"
}

test "choosing a helper can make the search larger, as the advice on giving up warns" {
  files = crowd(600, _ => "") + ["overlay needy\nlabel mux0\nref p q r"]
  expect on_pi(files, ["expander"]) == "mux-a expander"
  expect on_pi(files, ["expander", "needy"]) == "gave up"
}

test "a label that only boards declare settles it at once, however many others are missing" {
  files = crowd(600, _ => "") + ["overlay want\nref p q r i2c0"]
  expect planned(catalog_of(relay_catalog + files), "pi", ["want"], limit: 1_000) == "no plan"
}

test "helpers come from the overlays that aren't left out" {
  expect on_pi([], ["relay"], left_out: ["mux-a"]) == "mux-b expander relay"
  expect on_pi([], ["relay"], left_out: ["mux-a", "mux-b"]) == "no plan"
  expect on_pi([], ["relay", "rtc"], left_out: ["mux-b"]) == "no plan"
}

test "leaving out an overlay leaves a board of that name alone" {
  expect on_pi(["overlay pi\nlabel mux0"], ["relay"], left_out: ["pi"]) == "mux-a expander relay"
}

test "there's no plan if an overlay is both chosen and left out" {
  expect on_pi([], ["relay"], left_out: ["relay"]) == "no plan"
  expect on_pi([], ["rtc", "mux-b"], left_out: ["fan", "mux-b"]) == "no plan"
}

test "a label whose overlays are all left out settles it at once, even if it wasn't the rarest" {
  state = catalog_of(relay_catalog + crowd(32, _ => ""))
  left_out = List.filled_by(32, i => "r{(i + 1).zero_pad(3)}")
  expect planned(state, "pi", ["want"], left_out, limit: 1_000) == "no plan"
}
