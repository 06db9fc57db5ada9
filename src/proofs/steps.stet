// Why a search of a small catalog never runs out of steps. Each price here is the most that some
// piece of work can cost in such a catalog, with `count` overlays in line. A lemma with an `about`
// is used without being called.
part of planner

// The most labels that a small catalog's overlays can refer to.
const small_catalog_labels = small_catalog_size * small_overlay_size

// Trying an overlay costs steps for each of its references and pin groups, and none for its labels.
spec fn is_cheap_to_try(overlay: Overlay) -> Bool {
  overlay.layer.references.size <= small_overlay_size
    and overlay.layer.pin_groups.size <= small_overlay_size
}

spec fn are_cheap_to_try(overlays: [Overlay]) -> Bool {
  every overlay in overlays { is_cheap_to_try(overlay) }
}

// Reading one label's providers.
const read_price = (1 + small_catalog_size) * read_steps

// Merging the providers of some labels, and keeping so many of them.
spec fn merging_price(labels: Int, kept: Int) -> Int {
  small_catalog_size * labels + keep_steps * kept
}

// Finding a lineup's candidates, apart from reading them.
spec fn finding_price(count: Int) -> Int {
  small_overlay_size * count * (1 + count + count_steps) + merging_price(count, small_catalog_size)
}

// Asking whether one is worth trying.
spec fn asking_price(count: Int) -> Int {
  (1 + small_overlay_size * (1 + count)) + (1 + small_overlay_size) * (1 + count)
}

// Adding one to the line.
spec fn joining_price(count: Int) -> Int {
  keep_steps
    + (copy_steps + small_overlay_size * count + small_overlay_size) * (1 + count + copy_steps)
}

// Completing a lineup, apart from trying its candidates.
spec fn visit_price(count: Int, room: Int) -> Int {
  opaque

  claim if count >= 0 { result >= 0 }

  if room <= 0 {
    0
  } else {
    finding_price(count) + small_catalog_size * asking_price(count)
  }
}

// Trying each set of up to `room` of the overlays that are still untried. Either a set has the
// first of those, or it's a set of the rest.
spec fn trying_price(count: Int, room: Int, untried: Int) -> Int {
  decreases untried
  claim if count >= 0 { result >= 0 }

  if room <= 0 or untried <= 0 { return 0 }
  joining_price(count)
    + visit_price(count + 1, room - 1)
    + trying_price(count + 1, room - 1, untried - 1)
    + trying_price(count, room, untried - 1)
}

spec fn completing_price(count: Int, room: Int, untried: Int) -> Int {
  opaque

  claim if count >= 0 { result >= 0 }

  visit_price(count, room) + trying_price(count, room, untried)
}

// What's left of that, with up to `turns` candidates to go.
spec fn turns_price(count: Int, room: Int, turns: Int, untried: Int) -> Int {
  opaque

  claim if count >= 0 and turns >= 0 { result >= 0 }

  turns * asking_price(count) + trying_price(count, room, untried)
}

// The searches that are left, from the one with this much room to the one with room for three.
spec fn planning_price(count: Int, room: Int) -> Int {
  (if room <= 1 { completing_price(count, 1, small_catalog_size - count) } else { 0 })
    + (if room <= 2 { completing_price(count, 2, small_catalog_size - count) } else { 0 })
    + (if room <= 3 { completing_price(count, 3, small_catalog_size - count) } else { 0 })
}

// A label's providers are only read once, so the steps for each that's still unread are set aside,
// and no other price includes them. These are the rest.
spec fn unreserved_steps(budget: Budget, providers: Providers) -> Int {
  budget.steps_left - read_price * (small_catalog_labels - providers.by_label.size)
}

spec fn Search.unreserved_steps(self) -> Int { unreserved_steps(@budget, @providers) }

// Whether some work is sure to be paid for, if its price would leave this many unreserved steps.
// The prices only hold in a small catalog.
spec fn can_afford(stock: Stock, least_left: Int) -> Bool {
  is_small_catalog(stock.state) and least_left >= 0
}

// The most overlays that can still be untried.
spec fn Search.untried(self) -> Int { small_catalog_size - @tried.size }

spec fn Search.least_left_after_completing(self, lineup: Lineup, room: Int) -> Int {
  @unreserved_steps() - completing_price(lineup.line.size, room, @untried())
}

// There are enough steps for this candidate's turn and all the later ones, and `least_left` more.
spec fn Search.has_enough_from(
  self,
  turn: Int,
  least_left: Int,
  room: Int,
  stock: Stock,
  lineup: Lineup,
) -> Bool {
  (turns, untried) = (small_catalog_size - turn, @untried())
  not can_afford(stock, least_left)
    or @unreserved_steps() >= least_left + turns_price(lineup.line.size, room, turns, untried)
}

// If the catalog is small, there are no more of these than it can have.
spec fn are_few(stock: Stock, overlays: [Overlay]) -> Bool {
  not is_small_catalog(stock.state) or overlays.size <= small_catalog_size
}

proof fn finding_comes_first(search: Search, lineup: Lineup, room: Int) {
  require room > 0

  spec (count, untried) = (lineup.line.size, search.untried())
  claim completing_price(count, room, untried)
    == finding_price(count) + turns_price(count, room, small_catalog_size, untried)
}

// A turn's price is that of asking about a candidate, and of trying it if any is still untried.
proof fn the_price_of_a_turn(search: Search, lineup: Lineup, room: Int, turn: Int) {
  require room > 0

  spec (count, turns, untried) = (lineup.line.size, small_catalog_size - turn, search.untried())
  spec rest = turns_price(count, room, turns - 1, untried)
  claim turns_price(count, room, turns, untried) == asking_price(count) + rest
  claim if untried > 0 {
    rest
      == joining_price(count)
        + completing_price(count + 1, room - 1, untried - 1)
        + turns_price(count, room, turns - 1, untried - 1)
  }
}

// The more that are chosen, the more each try costs, but the fewer there are to try.
proof fn the_limit_is_enough(count: Int) {
  require 0 <= count <= small_catalog_size
  claim small_catalog_labels * read_price + planning_price(count, 0) <= max_steps
}

proof fn stored_ones_are_cheap(stock: Stock, overlays: [Overlay]) {
  require are_in_stock(stock, overlays)

  about are_in_stock(stock, overlays)
  claim if is_small_catalog(stock.state) { are_cheap_to_try(overlays) }
  claim every overlay in overlays {
    every label in overlay.layer.references { is_referred_to(stock.state, label) }
  }
}

proof fn there_are_few_names(state: State, names: [Text]) {
  require names.all_distinct(name => name)
  require every name in names { is_stored_name(state, name) }
  claim if is_small_catalog(state) { names.size <= small_catalog_size }

  pigeonhole(names, name => name, state.overlays().map(((key, _)) => key.1))
}

proof fn there_is_room_to_try(helper: Overlay, tried: Set<Text>, stock: Stock, lineup: Lineup) {
  require are_tries(tried, stock.state, lineup), are_in_stock(stock, [helper])
  require is_small_catalog(stock.state), not tried.has(helper.name)

  about are_tries(tried, stock.state, lineup),
    is_cheap_to_try(helper),
    are_in_stock(stock, lineup.line)
  claim tried.size < small_catalog_size

  there_are_few_names(stock.state, tried.keys() + [helper.name])
}

spec fn references_in(rows: [(Key, Entry)]) -> List<Name> {
  claim every (_, entry) in rows {
    every label in entry.description.references { result.has(label) }
  }

  claim if (every (_, entry) in rows { entry.description.references.size <= small_overlay_size }) {
    result.size <= small_overlay_size * rows.size
  }

  (_, last) = rows.last() else return []
  references_in(rows[..rows.size - 1]) + last.description.references.keys()
}

proof fn there_are_few_labels(state: State, labels: [Name]) {
  require labels.all_distinct(label => label)
  require every label in labels { is_referred_to(state, label) }
  claim if is_small_catalog(state) { labels.size <= small_catalog_labels }

  pigeonhole(labels, label => label, references_in(state.overlays()))
}

proof fn few_labels_are_read(providers: Providers, stock: Stock) {
  require providers.are_from(stock)

  about providers.are_from(stock)
  claim if is_small_catalog(stock.state) { providers.by_label.size <= small_catalog_labels }

  there_are_few_labels(stock.state, providers.by_label.keys())
}

proof fn few_are_missing(lineup: Lineup) {
  claim if are_cheap_to_try(lineup.line) {
    lineup.missing.sum(labels => labels.size) <= small_overlay_size * lineup.line.size
  }
}

proof fn few_are_placed(lineup: Lineup) {
  claim lineup.placed.size <= lineup.line.size

  pigeonhole_in_range(lineup.placed, at => at, 0, lineup.line.size)
}
