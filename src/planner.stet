// Plans a stack: finds the helpers that some overlays need on a board, and puts them all in order.
//
// While an overlay is left waiting, any plan has a helper with a label that's missing. So the
// search only tries the overlays that declare one, and the rest of the catalog costs it nothing.
part proofs/planner, proofs/steps

import ./compatibility { Layer, max_overlays, Verdict }
import ./description { Name }
import ./lineup {
  an_undeclared_label_needs_help, any_line_of_them_is_placed, are_among, is_among, is_in_order,
  Lineup, Overlay, someone_needs_help, the_last_helper_is_ready,
}
import ./state { Entry, Key, State }

const max_helpers = 3

// A step is about the work of looking for one name in one file. The limit is in steps and not in
// time, so that one catalog always gives one answer. A page of 25 boards may use it 25 times.
const max_steps = 5_000_000

// What else counts, in steps: asking the store about a label, reading an overlay from it, copying a
// line, and keeping an overlay in a set or a sorted list.
const store_steps = 30
const read_steps = 100
const copy_steps = 4
const keep_steps = 40

pub type Answer = plan(List<Overlay>) | no_plan | gave_up

// A compatible stack from the catalog, with every chosen overlay and up to three others, each once,
// and none that's left out. Its limits are written out, so that they don't come from the code that
// it judges.
pub spec fn is_plan(
  state: State,
  board: Str,
  chosen: [Text],
  left_out: [Text],
  stack: [Overlay],
) -> Bool {
  state.stored(:board, board) is some(entry)
    and are_stored(state, stack)
    and stack.all_distinct(overlay => overlay.name)
    and (every name in chosen {
      any overlay in stack { overlay.name == name }
    })
    and has_none_of(stack, left_out)
    and stack.size <= min(chosen.size + 3, 32)
    and compatibility.works([entry.description] + stack.map(overlay => overlay.layer))
}

spec fn has_none_of(overlays: [Overlay], names: [Text]) -> Bool {
  every overlay in overlays { not names.has(overlay.name) }
}

spec fn are_stored(state: State, overlays: [Overlay]) -> Bool {
  every overlay in overlays {
    overlay.name == overlay.name.lower_ascii()
      and state.stored(:overlay, overlay.name) is some(entry)
      and identical(entry.description, overlay.layer)
  }
}

// So /stack, whose verdict is proved to be this one, calls a plan compatible.
pub proof fn a_plan_is_compatible(
  state: State,
  board: Str,
  chosen: [Text],
  left_out: [Text],
  stack: [Overlay],
  verdict: Verdict,
) {
  require is_plan(state, board, chosen, left_out, stack)
  require state.gives_verdict([board] + stack.map(overlay => overlay.name), verdict)
  claim verdict.is_compatible()
}

// Every plan has at least this many helpers.
pub spec fn needs_helpers(
  state: State,
  board: Str,
  chosen: [Text],
  left_out: [Text],
  count: Int,
) -> Bool {
  every stack: List<Overlay> {
    if is_plan(state, board, chosen, left_out, stack) { stack.size >= chosen.size + count }
  }
}

// Up to 30 overlays, each with up to four labels, claims and references. Boards can be any size.
pub spec fn is_small(state: State) -> Bool {
  state.overlays().size <= 30 and every (_, entry) in state.overlays() {
    layer = entry.description
    layer.labels.size + layer.pin_groups.size + layer.references.size <= 4
  }
}

// Some different names, in lower case, and no more than a stack can have.
pub spec fn is_choice(names: [Text]) -> Bool {
  names.size <= 32
    and names.all_distinct(name => name)
    and every name in names { name == name.lower_ascii() }
}

// Fails with 404 if the board or an overlay isn't in the catalog.
pub fn plan(
  state: State,
  board: Str,
  chosen: [Text],
  left_out: [Text],
  limit: Size = max_steps,
) -> Answer {
  proved require is_choice(chosen) and is_choice(left_out)

  // The harm: someone solders a plan that doesn't work, or that lacks an overlay that they wanted.
  claim if succeeds and result is :plan(stack) { is_plan(state, board, chosen, left_out, stack) }

  // Or it has a part that they've said they can't get.
  claim if succeeds and result is :plan(stack) {
    every name in left_out {
      every overlay in stack { overlay.name != name }
    }
  }

  // Or they buy a helper that they don't need, or drop a project that could have worked.
  claim if succeeds and result is :plan(stack) {
    needs_helpers(state, board, chosen, left_out, stack.size - chosen.size)
  }

  claim if succeeds and result is :no_plan {
    every stack: List<Overlay> { not is_plan(state, board, chosen, left_out, stack) }
  }

  // Whatever the limit, it only gives up if the chosen overlays can't work by themselves.
  claim if succeeds and result is :gave_up { needs_helpers(state, board, chosen, left_out, 1) }

  // And at the usual limit, a small catalog always gets a plan or "no plan".
  claim if succeeds and limit == max_steps and is_small(state) { result is not :gave_up }

  // A plan can neither have nor lack an overlay that's both chosen and left out.
  claim if succeeds and (any name in chosen { left_out.has(name) }) { result is :no_plan }

  start = line_up(state, board, chosen)
  stock = Stock(state, left_out)
  prove every stack: List<Overlay> {
    if is_plan(state, board, chosen, left_out, stack) {
      completes(stock, start, stack)
        and stack.size >= chosen.size
        and is_self_contained(start.board)
        and share_no_pin_group(start.board, start.line)
    }
  } by {
    a_plan_completes_the_start(stock, board, chosen, start, stack)
  }

  if chosen.any(name => left_out.has(name)) or is_hopeless(start) { return :no_plan }

  proof there_are_few_names(state, chosen)
  prove if is_small(state) {
    120 * read_price + planning_price(chosen.size, 0) <= max_steps
  } by {
    the_limit_is_enough(chosen.size)
  }

  // The smallest searches come first, so whatever is found has the fewest helpers.
  var search = Search { chosen_count: chosen.size, steps_left: limit, tried: Set.of(chosen) }
  for room in 0..min(max_helpers, max_overlays - chosen.size) + 1 {
    invariant needs_helpers(state, board, chosen, left_out, room)
    invariant differ_by(search.tried, Set.of(chosen), [])
    invariant if limit == max_steps and is_small(state) {
      search.spare() >= planning_price(chosen.size, room)
    }

    prove are_ruled_out(search.tried, room, stock, start)
    found = search.complete(stock, start, room) catch GaveUp { return :gave_up }
    full = found else continue
    stack = in_final_order(start, full)
    proof a_full_lineup_gives_a_plan(stock, board, chosen, start, full, stack)
    return :plan(stack)
  }

  :no_plan
}

// The search lines up helpers as it finds them, and a plan has them lined up by name.
fn in_final_order(start: Lineup, full: Lineup) -> List<Overlay> {
  proved require extends(full, start) and full.is_all_placed() and has_distinct_names(full.line)
  claim is_ordering_of(full, result)

  var lineup = copy start
  helpers = helpers_in(full, start.line.size)
  for at, helper in helpers {
    invariant identical(lineup.line, start.line + helpers[..at])

    lineup.add(helper)
  }

  prove is_permutation(lineup.line, full.line)
  proof any_line_of_them_is_placed(full, lineup)
  lineup.in_order()
}

// The chosen overlays alone.
pub fn line_up(state: State, board: Str, chosen: [Text]) -> Lineup {
  claim if succeeds and is_choice(chosen) { is_start(result, state, board, chosen) }

  Lineup(state.entry(:board, board).description, chosen.map(name => overlay_named(state, name)))
}

fn overlay_named(state: State, name: Str) -> Overlay {
  claim if succeeds {
    are_stored(state, [result]) and result.name == name.lower_ascii()
  }

  Overlay { name: name.lower_ascii(), layer: state.entry(:overlay, name).description }
}

// No helper can resolve a board's own reference, or free a pin group.
fn is_hopeless(lineup: Lineup) -> Bool {
  claim result
    == not (is_self_contained(lineup.board) and share_no_pin_group(lineup.board, lineup.line))

  if not lineup.board.labels.has_all(lineup.board.references) { return true }

  for at, overlay in lineup.line {
    if contests(overlay, lineup.board, lineup.line[..at]) { return true }
  }

  false
}

fn contests(overlay: Overlay, board: Layer, others: [Overlay]) -> Bool {
  claim result
    == not (are_apart(board, overlay.layer)
      and every other in others { are_apart(other.layer, overlay.layer) })

  board.pin_groups.has_any(overlay.layer.pin_groups)
    or others.any(other => other.layer.pin_groups.has_any(overlay.layer.pin_groups))
}

// The overlays that helpers come from: the catalog's, apart from those that are left out. The
// search sees nothing else, so it takes the same steps as it would if they had never been uploaded.
// No steps are spent on counting those or passing over them, which happens once for each label in
// up to 32 files.
type Stock {
  state: read State,
  left_out: [Text],
  left_out_counts: Map<Name, Int>,  // how many of those declare each label
}
  claim every _, count in @left_out_counts { count >= 0 }

fn Stock.new(state: State, left_out: [Text]) -> Stock {
  claim if succeeds {
    identical(result.state, state) and result.left_out == left_out
  }

  var left_out_counts = Map<Name, Int>()
  for name in left_out {
    for label in overlay_named(state, name).layer.labels { left_out_counts.increment(label) }
  }

  Stock { state, left_out, left_out_counts }
}

fn Stock.count_declaring(self, label: Name) -> Int {
  claim result <= @state.overlays().size

  @state.count_declaring(:overlay, label) - (@left_out_counts.get(label) else 0)
}

// In order of name.
fn Stock.declaring(self, label: Name) -> List<Overlay> {
  claim if succeeds {
    are_providers(self, label, result) and result.size <= @state.overlays().size
  }

  names = @state.declaring(:overlay, label).filter(name => not @left_out.has(name.lower_ascii()))
  names.map(name => overlay_named(@state, name))
}

type Search {
  chosen_count: Size,
  steps_left: Size,

  // The names of the overlays in line, and of each helper that had its turn before one of those.
  // Passing over them means that a set of helpers is tried once, and not in every order.
  tried: Set<Text>,

  providers: Map<Name, Frozen<List<Overlay>>> = Map(),  // the ones that it has read so far
}

type GaveUp {}

// Each piece of work is paid for first, at the most that it could cost.
fn Search.spend(edit self, steps: Int) {
  if steps > @steps_left { fail GaveUp {} }
  @steps_left -= steps
}

// Adds up to `room` helpers so that everything is placed, or returns none if that can't be done
// with untried ones. Provided that fewer wouldn't do, it takes the set of helpers that's first by
// name.
fn Search.complete(edit self, stock: Stock, lineup: Lineup, room: Size) -> Lineup? {
  proved require @knows_providers(stock) and fit_together(stock, lineup.board, lineup.line)
  proved require are_tries(@tried, stock.state, lineup)
  decreases room
  claim @knows_providers(stock) and @chosen_count == old @chosen_count
  claim if room == 0 { succeeds }
  claim if succeeds { differ_by(@tried, old @tried, []) }
  claim if succeeds and result is some(full) { is_within(full, room, stock, lineup) }

  spec nothing_is_missed = are_ruled_out(old @tried, room, stock, lineup)
  claim if succeeds and result is none and nothing_is_missed {
    every stack: List<Overlay> {
      if completes(stock, lineup, stack) { stack.size > lineup.line.size + room }
    }
  }

  spec leftover =
    (old self).spare() - completing_price(lineup.line.size, room, 30 - (old @tried).size)
  spec can_pay = is_small(stock.state) and leftover >= 0
  claim if can_pay {
    if fails failure { failure is not GaveUp } else { @spare() >= leftover }
  }

  if lineup.is_all_placed() { return lineup }

  prove every stack: List<Overlay> {
    if completes(stock, lineup, stack) { stack.size > lineup.line.size }
  } by {
    a_waiting_lineup_needs_more(stock, lineup, stack)
  }

  if room == 0 { return none }

  proof finding_comes_first(lineup.line.size, room, 30 - @tried.size)
  candidates = @candidates(stock, lineup)
  proof stored_ones_are_tiny(stock.state, lineup.line)
  proof stored_ones_are_tiny(stock.state, candidates.value)

  var best: Lineup? = none, tried_here = List<Text>()
  for turn, helper in candidates.value {
    invariant differ_by(@tried, old @tried, tried_here) and are_tries(@tried, stock.state, lineup)

    // Whatever has been found works, and until then each helper that's been tried is ruled out.
    invariant if best is some(full) { is_within(full, room, stock, lineup) }
    invariant if best is none and nothing_is_missed {
      are_ruled_out(@tried, room, stock, lineup) and every passed in candidates.value[..turn] {
        is_ruled_out(passed.name, room, stock, lineup)
      }
    }

    // There are enough steps for the turns that are left.
    invariant if can_pay {
      @spare() >= leftover + turns_price(lineup.line.size, room, 30 - turn, 30 - @tried.size)
    }

    spec tried_before = @tried
    proof one_turn(lineup.line.size, room, 30 - turn, 30 - @tried.size)
    proof few_labels_are_read(self, stock)
    proof when_a_helper_can_join(helper, room, stock, lineup)
    if not @is_worth_trying(helper, lineup, room) or not @tried.add(helper.name) { continue }

    tried_here.push(helper.name)
    proof few_are_tried(@tried, stock.state, lineup)
    longer = @joined(lineup, helper)
    proof once_a_helper_has_joined(helper, room, stock, lineup, longer)
    proof what_is_ruled_out_stays_so(tried_before, @tried, helper, room, stock, lineup, longer)

    // allow(deep-input): there's only room for three helpers.
    found = @complete(stock, longer, room - 1) else continue
    if best is not some(earlier) or @names_of_helpers(found) < @names_of_helpers(earlier) {
      best = found
    }

    // The candidates are in order of name, so no later one would be a better last helper.
    if room == 1 { break }
  }

  remove_each(edit @tried, tried_here)
  proof every_candidate_is_ruled_out(candidates.value, room, stock, lineup)
  best
}

fn remove_each(edit tried: Set<Text>, names: [Text]) {
  claim every was: Set<Text> {
    if differ_by(old tried, was, names) { differ_by(tried, was, []) }
  }

  for at, name in names {
    invariant every was: Set<Text> {
      if differ_by(old tried, was, names) { differ_by(tried, was, names[at..]) }
    }

    tried.swap_remove(name)
  }
}

fn Search.is_worth_trying(edit self, helper: Overlay, lineup: Lineup, room: Size) -> Bool {
  claim identical(self, Search { ..old self, steps_left: @steps_left })
  claim if succeeds { result == can_join(helper, room, lineup) }
  claim if is_tiny(helper) and old @steps_left >= asking_price(lineup.line.size) {
    succeeds and @steps_left >= old @steps_left - asking_price(lineup.line.size)
  }

  proof few_are_placed(lineup)

  // Nothing more is placed until the last helper is, so that one can't wait for anything.
  if room == 1 {
    @spend(1 + helper.layer.references.size * (1 + lineup.placed.size))
    if not lineup.is_ready_for(helper) { return false }
  }

  @spend((1 + helper.layer.pin_groups.size) * (1 + lineup.line.size))
  not contests(helper, lineup.board, lineup.line)
}

fn Search.joined(edit self, lineup: Lineup, helper: Overlay) -> Lineup {
  claim identical(self, Search { ..old self, steps_left: @steps_left })
  claim if succeeds {
    identical(result.board, lineup.board) and identical(result.line, lineup.line + [helper])
  }

  claim if is_tiny(helper)
      and are_tiny(lineup.line)
      and old @steps_left >= joining_price(lineup.line.size) {
    succeeds and @steps_left >= old @steps_left - joining_price(lineup.line.size)
  }

  names = copy_steps + lineup.count_missing() + helper.layer.references.size
  @spend(keep_steps + names * (1 + lineup.line.size + copy_steps))
  var longer = copy lineup
  longer.add(helper)
  longer
}

// Every way to complete this lineup has one of these helpers. They're in order of name, each once.
fn Search.candidates(edit self, stock: Stock, lineup: Lineup) -> Frozen<List<Overlay>> {
  proved require @knows_providers(stock) and not lineup.is_all_placed()
  proved require are_stored(stock.state, lineup.line)
  claim @knows_providers(stock) and @has_only_read(old self)
  claim if succeeds { are_candidates(stock, lineup, result.value) }
  claim if succeeds and is_small(stock.state) { result.value.size <= 30 }

  spec leftover = (old self).spare() - finding_price(lineup.line.size)
  claim if is_small(stock.state) and leftover >= 0 {
    if fails failure { failure is not GaveUp } else { @spare() >= leftover }
  }

  proof stored_ones_are_tiny(stock.state, lineup.line)
  proof few_are_missing(lineup)
  proof few_labels_are_read(self, stock)
  @spend(lineup.count_missing() * (1 + lineup.line.size + store_steps))
  wanted = Set.of(wanted_labels(stock, lineup)).keys()
  prove wanted.size <= lineup.line.size
  if wanted is [label] { return @providers_of(stock, label) }

  providers = @providers_of_any(stock, wanted)
  proof providers_are_candidates(stock, lineup, wanted, providers)
  Frozen.of(providers)
}

// In order of name, each once.
fn Search.providers_of_any(edit self, stock: Stock, labels: [Name]) -> List<Overlay> {
  proved require @knows_providers(stock)
  proved require every label in labels { is_referred_to(stock.state, label) }
  claim @knows_providers(stock) and @has_only_read(old self)
  claim if succeeds {
    are_in_stock(stock, result) and every label in labels { are_providers(stock, label, result) }
  }

  claim if succeeds and is_small(stock.state) { result.size <= 30 }

  spec can_pay = is_small(stock.state) and (old self).spare() >= merging_price(labels.size, 30)
  claim if can_pay {
    if fails failure {
      failure is not GaveUp
    } else {
      @spare() >= (old self).spare() - merging_price(labels.size, 30)
    }
  }

  var by_name = Map<Text, Overlay>()
  for at, label in labels {
    invariant is_merge_of(labels[..at], stock, by_name)
    invariant if can_pay {
      @spare() >= (old self).spare() - merging_price(at, by_name.size)
    }

    providers = @providers_of(stock, label)
    proof few_labels_are_read(self, stock)
    for turn, helper in providers.value {
      // The map has this label's earlier providers too, and each of those has cost one more step.
      invariant is_merge_of(labels[..at], stock, by_name)
      invariant every done in providers.value[..turn] { by_name.has(done.name) }
      invariant if can_pay {
        @spare() >= (old self).spare() - merging_price(at, by_name.size) - turn
      }

      @spend(1)
      if by_name.has(helper.name) { continue }

      proof there_are_few_names(stock.state, by_name.keys() + [helper.name])
      @spend(keep_steps)
      by_name[helper.name] = helper
    }
  }

  merged = by_name.values().sorted_by(helper => helper.name[..])
  prove every name, _ in by_name {
    any helper in merged { helper.name == name }
  }

  merged
}

// Every way to complete this lineup has a helper that declares one of these labels.
fn wanted_labels(stock: Stock, lineup: Lineup) -> List<Name> {
  proved require not lineup.is_all_placed()
  claim result.size <= lineup.line.size
  claim every label in result {
    any overlay in lineup.line { overlay.layer.references.has(label) }
  }

  claim every stack: List<Overlay> {
    if completes(stock, lineup, stack) {
      any label in result { lineup.gets_help_from(stack, label) }
    }
  }

  // A label that nothing in line declares has to come from a helper. The rarest has the fewest to
  // try.
  undeclared = lineup.missing.flat_map(labels => {
    labels.filter(label => not lineup.line.any(overlay => overlay.layer.labels.has(label)))
  })

  if undeclared.min_by(label => stock.count_declaring(label)) is some(rarest) {
    prove every stack: List<Overlay> {
      if completes(stock, lineup, stack) { lineup.gets_help_from(stack, rarest) }
    } by {
      an_undeclared_label_needs_help(lineup, stack, rarest)
    }

    return [rarest]
  }

  // The overlays are waiting for each other. Whichever goes first needs a helper for all that it's
  // missing, so one label from each will do.
  firsts = lineup.missing.filter_map(labels => labels.first())
  prove every stack: List<Overlay> {
    if completes(stock, lineup, stack) {
      any label in firsts { lineup.gets_help_from(stack, label) }
    }
  } by {
    someone_needs_help(lineup, stack)
  }

  firsts
}

// The overlays that declare a label, in order of name.
fn Search.providers_of(edit self, stock: Stock, label: Name) -> Frozen<List<Overlay>> {
  proved require @knows_providers(stock) and is_referred_to(stock.state, label)
  claim @knows_providers(stock) and @has_only_read(old self)
  claim if succeeds { are_providers(stock, label, result.value) }
  claim if succeeds and is_small(stock.state) { result.value.size <= 30 }
  claim if is_small(stock.state) and (old self).spare() >= 0 {
    if fails failure { failure is not GaveUp } else { @spare() >= (old self).spare() }
  }

  if @providers.get(label) is some(known) { return known }

  proof there_are_few_labels(stock.state, @providers.keys() + [label])
  @spend((1 + stock.count_declaring(label)) * read_steps)
  found = Frozen.of(stock.declaring(label))
  @providers[label] = found
  found
}

// The overlays that follow the chosen ones in line, in order of name.
fn helpers_in(lineup: Lineup, chosen_count: Size) -> List<Overlay> {
  lineup.line[chosen_count..].sorted_by(helper => helper.name[..])
}

fn Search.names_of_helpers(self, lineup: Lineup) -> List<Text> {
  helpers_in(lineup, @chosen_count).map(helper => helper.name)
}
