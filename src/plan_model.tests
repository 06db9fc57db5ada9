// Compares the planner with a plain model, which is written from README.md and NOTES.md and calls
// none of the site's code. It tries every set of helpers, so its catalogs are small.
import random
import ./model_files { File, Named }
import ./planner { planned }
import ./state { catalog_of, State }

// Returns none unless the overlays that are lined up make a compatible stack.
fn ordered<Word: Key + Copy + Shown>(board: File<Word>, line: [Named<Word>]) -> List<Text>? {
  if not board.refs.all(label => board.labels.has(label)) { return none }

  claims = Set.of(board.claims).keys() + line.flat_map(it => Set.of(it.file.claims).keys())
  if Set.of(claims).size < claims.size { return none }

  var left = copy line, labels = copy board.labels, names = List<Text>()
  while not left.is_empty() {
    next = left.remove(try left.find_where(it => it.file.refs.all(label => labels.has(label))))
    labels.extend(next.file.labels)
    names.push(next.name)
  }

  names
}

// Every set of this many files, in the order that decides a tie. `files` is in order of name.
fn sets_of<T: Copy>(files: [T], size: Int) -> List<List<T>> {
  var sets = List<List<T>>()
  if size == 0 { sets.push([]) }
  if size == 0 { return sets }

  for at, first in files {
    for rest in sets_of(files[at + 1..], size - 1) { sets.push([first] + rest) }
  }

  sets
}

// The names in the plan, in order, or none if there's no plan. `chosen` has no file twice.
pub fn expected_plan<Word: Key + Copy + Shown>(
  board: Named<Word>,
  overlays: [Named<Word>],
  chosen: [Named<Word>],
  left_out: [Text] = [],
) -> List<Text>? {
  others = overlays.filter(file => not chosen.has(file)).sorted_by(file => file.name[..])
  for count in 0..=3 {
    for helpers in sets_of(others, count) {
      if (chosen + helpers).any(file => left_out.has(file.name)) { continue }
      if ordered(board.file, chosen + helpers) is some(names) and names.size <= 32 { return names }
    }
  }

  none
}

type Drawn = Named<Text>

fn draw_names(edit rng: random.Rng, prefix: Str, least: Int, most: Int, out_of: Int) -> List<Text> {
  List.filled_by(least + rng.below(most - least + 1), _ => "{prefix}{rng.below(out_of)}")
}

fn draw_file(edit rng: random.Rng, name: Str, label_count: Int) -> Drawn {
  labels = draw_names(edit rng, "l", 1, 2, label_count)
  claims = draw_names(edit rng, "g", 0, 1, 6)
  refs = draw_names(edit rng, "l", 0, 2, label_count)
  Named { name, file: File { labels, claims, refs } }
}

// Returns a board, the catalog's overlays, and the chosen ones.
fn draw_case(edit rng: random.Rng) -> (Drawn, List<Drawn>, List<Drawn>) {
  label_count = 4 + rng.below(6)
  var board = draw_file(edit rng, "o1", label_count)
  if rng.below(8) > 0 { board.file.refs = [] }

  var overlays = List.filled_by(12, i => draw_file(edit rng, "o{i}", label_count))
  rng.shuffle(edit overlays)
  chosen = copy overlays[..1 + rng.below(3)]
  (board, overlays, chosen)
}

fn state_of(board: Drawn, overlays: [Drawn]) -> State {
  catalog_of(
    [board.file.written_as("board", board.name)]
      + overlays.map(it => it.file.written_as("overlay", it.name))
  )
}

// Draws a catalog and some chosen overlays, checks their plan, and returns its number of helpers.
fn check_drawn_catalog(edit rng: random.Rng) -> Int? {
  (board, overlays, chosen) = draw_case(edit rng)
  names = chosen.map(file => file.name)

  state = state_of(board, overlays)
  expected = expected_plan(board, overlays, chosen)
  answer = planned(state, board.name, names)
  expect answer == (expected.map(plan => plan.join(" ")) else "no plan")

  // A search that's cut short anywhere gives up, and never gives a worse answer.
  cut_short = planned(state, board.name, names, limit: rng.below(2_000))
  expect cut_short == answer or (cut_short == "gave up" and expected?.size != chosen.size)

  expected.map(plan => plan.size - chosen.size)
}

test "the planner agrees with the model, on catalogs that need each number of helpers" {
  set_time_limit(120s)
  var rng = random.new(1)
  counts = List.filled_by(6_000, _ => check_drawn_catalog(edit rng))
  for helpers in 0..=3 { expect counts.count(count => count == helpers) >= 100 }
  expect counts.count(count => count is none) >= 100
}

test "the planner agrees with the model, on any drawn catalog" (seed: u64) {
  var rng = random.new(seed)
  _ = check_drawn_catalog(edit rng)
}

// Leaves out an overlay or two, which may be chosen ones, and then a helper of each plan in turn.
// Returns how many helpers were turned down.
fn check_leaving_out(edit rng: random.Rng) -> Int {
  (board, overlays, chosen) = draw_case(edit rng)
  (state, names) = (state_of(board, overlays), chosen.map(file => file.name))
  var left_out = Set.of(draw_names(edit rng, "o", 0, 2, overlays.size)).keys(), turned_down = 0
  loop {
    expected = expected_plan(board, overlays, chosen, left_out)
    answer = planned(state, board.name, names, left_out)
    expect answer == (expected.map(plan => plan.join(" ")) else "no plan")
    if names.any(name => left_out.has(name)) { return turned_down }

    // At any limit, it's as if they weren't in the catalog.
    rest = state_of(board, overlays.filter(file => not left_out.has(file.name)))
    limit = rng.below(1_000)
    expect planned(state, board.name, names, left_out, limit)
      == planned(rest, board.name, names, [], limit)

    helpers = (expected else []).filter(name => not names.has(name))
    left_out.push(rng.choice(helpers) else return turned_down)
    turned_down += 1
  }
}

test "the planner agrees with the model, as one helper after another is left out" {
  set_time_limit(120s)
  var rng = random.new(2)
  counts = List.filled_by(3_000, _ => check_leaving_out(edit rng))
  for turned_down in 0..=3 { expect counts.count(count => count == turned_down) >= 100 }
}

// A file of up to four names. Its labels and references come from so few that many overlays pass a
// label through, or wait for each other, and nearly all of them are worth trying.
fn draw_tiny_file(edit rng: random.Rng, name: Str, label_count: Int) -> Drawn {
  refs = draw_names(edit rng, "l", if rng.below(8) == 0 { 0 } else { 1 }, 2, label_count)
  claims = draw_names(edit rng, "g", 0, 1, 200)
  labels = draw_names(edit rng, "l", 1, 4 - refs.size - claims.size, label_count)
  Named { name, file: File { labels, claims, refs } }
}

// Checks a plan among 30 such files, and then with one more of them chosen. Returns how many
// helpers the first has.
fn check_small_catalog(edit rng: random.Rng) -> Int? {
  label_count = 2 + rng.below(12)
  labels = draw_names(edit rng, "b", 100, 100, 999)
  board = Named { name: "pi", file: File { labels, claims: [], refs: [] } }

  var overlays = List.filled_by(30, i => draw_tiny_file(edit rng, "o{i}", label_count))
  rng.shuffle(edit overlays)
  count = 1 + rng.below(20)
  left_out = overlays.last_items(rng.below(3)).map(file => file.name)

  state = state_of(board, overlays)
  plans = [count, count + 1].map(size => {
    expected = expected_plan(board, overlays, overlays[..size], left_out)
    expect planned(state, board.name, overlays[..size].map(file => file.name), left_out)
      == (expected.map(plan => plan.join(" ")) else "no plan")
    expected
  })

  plans[0].map(plan => plan.size - count)
}

test "a catalog of 30 tiny files gets the model's answer, whatever is chosen or left out" {
  set_time_limit(120s)
  var rng = random.new(3)
  counts = List.filled_by(400, _ => check_small_catalog(edit rng))
  for helpers in 0..=3 { expect counts.count(count => count == helpers) >= 10 }
  expect counts.count(count => count is none) >= 10
}
