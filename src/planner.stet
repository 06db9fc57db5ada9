// Plans a stack: finds the helpers that some overlays need on a board, and puts them all in order.
//
// While an overlay is left waiting, any plan has a helper with a label that's missing. So the
// search only tries the overlays that declare one, and the rest of the catalog costs it nothing.
import ./compatibility { Layer, max_overlays }
import ./description { Name }
import ./lineup { Lineup, Overlay }
import ./state { State }

pub const max_helpers = 3

// A step is about the work of looking for one name in one file. The limit is in steps and not in
// time, so that one catalog always gives one answer. A page of 25 boards may use it 25 times.
const max_steps = 2_000_000

// What else counts, in steps: asking the store about a label or a file, and copying a line.
const store_steps = 20
const copy_steps = 4

pub type Answer = plan(List<Overlay>) | no_plan | gave_up

// Fails with 404 if the board or an overlay isn't in the catalog. No name is in `chosen` twice.
pub fn plan(state: State, board: Str, chosen: [Text], limit: Size = max_steps) -> Answer {
  start = line_up(state, board, chosen)
  if is_hopeless(start) { return :no_plan }

  // The smallest searches come first, so whatever is found has the fewest helpers.
  var search = Search { chosen_count: chosen.size, steps_left: limit }
  for room in 0..min(max_helpers, max_overlays - chosen.size) + 1 {
    found = search.complete(state, start, room) catch GaveUp { return :gave_up }
    helpers = search.helpers_in(found else continue)

    var lineup = start
    for helper in helpers { lineup.add(helper) }
    return :plan(lineup.in_order())
  }

  :no_plan
}

// The chosen overlays alone.
pub fn line_up(state: State, board: Str, chosen: [Text]) -> Lineup {
  Lineup(state.entry(:board, board).description, chosen.map(name => overlay_named(state, name)))
}

fn overlay_named(state: State, name: Str) -> Overlay {
  Overlay { name, layer: state.entry(:overlay, name).description }
}

// No helper can resolve a board's own reference, or free a pin group.
fn is_hopeless(lineup: Lineup) -> Bool {
  if not lineup.board.labels.has_all(lineup.board.references) { return true }

  for at, overlay in lineup.line {
    if contests(overlay, lineup.board, lineup.line[..at]) { return true }
  }

  false
}

fn contests(overlay: Overlay, board: Layer, others: [Overlay]) -> Bool {
  board.pin_groups.has_any(overlay.layer.pin_groups)
    or others.any(other => other.layer.pin_groups.has_any(overlay.layer.pin_groups))
}

type Search {
  chosen_count: Size,
  steps_left: Size,
  providers: Map<Name, Frozen<List<Overlay>>> = Map(),  // the ones that it has read so far
}

type GaveUp {}

fn Search.spend(edit self, steps: Int) {
  @steps_left = Size.of(@steps_left - steps) else fail GaveUp {}
}

// Adds up to `room` helpers so that everything is placed, or returns none if that can't be done.
// Provided that fewer wouldn't do, it takes the set of helpers that's first by name.
fn Search.complete(edit self, state: State, lineup: Lineup, room: Size) -> Lineup? {
  if lineup.is_all_placed() { return lineup }
  if room == 0 { return none }

  files = lineup.line.size + 1
  missing = lineup.missing.sum(labels => labels.size)
  @spend(missing * (files + store_steps))

  var best: Lineup? = none
  for label in wanted_labels(state, lineup) {
    for helper in @providers_of(state, label).value {
      @spend((1 + helper.layer.pin_groups.size) * files)
      if lineup.line.any(other => other.name == helper.name) { continue }
      if contests(helper, lineup.board, lineup.line) { continue }

      @spend((copy_steps + missing + helper.layer.references.size) * (files + copy_steps))
      var longer = copy lineup
      longer.add(helper)
      found = @complete(state, longer, room - 1) else continue
      if best is not some(earlier) or @names_of_helpers(found) < @names_of_helpers(earlier) {
        best = found
      }

      // The providers are in order of name, so no later one would be a better last helper.
      if room == 1 { break }
    }
  }

  best
}

// Every way to complete this lineup has a helper that declares one of these labels.
fn wanted_labels(state: State, lineup: Lineup) -> List<Name> {
  // A label that nothing in line declares has to come from a helper. The rarest has the fewest to
  // try.
  undeclared = lineup.missing.flat_map(labels => {
    labels.filter(label => not lineup.line.any(overlay => overlay.layer.labels.has(label)))
  })

  if undeclared.min_by(label => state.count_declaring(:overlay, label)) is some(rarest) {
    return [rarest]
  }

  // The overlays are waiting for each other. Whichever goes first needs a helper for all that it's
  // missing, so one label from each will do.
  lineup.missing.filter_map(labels => labels.first())
}

// The overlays that declare a label, in order of name.
fn Search.providers_of(edit self, state: State, label: Name) -> Frozen<List<Overlay>> {
  if @providers.get(label) is some(known) { return known }

  @spend((1 + state.count_declaring(:overlay, label)) * 2 * store_steps)
  found = Frozen.of(state.declaring(:overlay, label).map(name => overlay_named(state, name)))
  @providers[label] = found
  found
}

fn Search.helpers_in(self, lineup: Lineup) -> List<Overlay> {
  lineup.line[@chosen_count..].sorted_by(helper => helper.name[..])
}

fn Search.names_of_helpers(self, lineup: Lineup) -> List<Text> {
  @helpers_in(lineup).map(helper => helper.name)
}
