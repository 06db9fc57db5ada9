// Why the search misses no plan. A lemma with an `about` is used without being called.
part of planner

// The stack works on this board, and has everything that's in line.
spec fn completes(stock: Stock, lineup: Lineup, stack: [Overlay]) -> Bool {
  opaque
  is_self_contained(lineup.board)
    and fit_together(stock, lineup.board, stack)
    and is_in_order(lineup.board, stack)
    and are_among(lineup.line, stack)
}

spec fn Providers.are_from(self, stock: Stock) -> Bool {
  opaque
  every label, overlays in @by_label {
    are_providers(stock, label, overlays.value)
      and is_referred_to(stock.state, label)
      and overlays.value.size <= stock.state.overlays().size
  }
}

// What `Search.complete` needs: the line could be part of a plan, and the search is up to date.
spec fn Search.can_go_on_from(self, lineup: Lineup, stock: Stock) -> Bool {
  fit_together(stock, lineup.board, lineup.line)
    and @providers.are_from(stock)
    and are_tries(@tried, stock.state, lineup)
}

// It's as it was, apart from the steps that it has spent and the providers that it has read.
spec fn Search.is_back_to(self, was: Search, stock: Stock) -> Bool {
  @chosen_count == was.chosen_count
    and differ_by(@tried, was.tried, [])
    and @providers.are_from(stock)
}

// They're names of the catalog's overlays, including all that are in line.
spec fn are_tries(tried: Set<Text>, state: State, lineup: Lineup) -> Bool {
  (every overlay in lineup.line { tried.has(overlay.name) })
    and every name in tried { is_stored_name(state, name) }
}

// `now` is `was` with these new names.
spec fn differ_by(now: Set<Text>, was: Set<Text>, added: [Text]) -> Bool {
  now.size == was.size + added.size
    and added.all_distinct(name => name)
    and (every name in added { not was.has(name) })
    and every name: Text { now.has(name) == (was.has(name) or added.has(name)) }
}

// The map has overlays that are in stock, under their names, and all that declare one of the
// labels.
spec fn is_merge_of(labels: [Name], stock: Stock, by_name: Map<Text, Overlay>) -> Bool {
  (every name, helper in by_name { helper.name == name and are_in_stock(stock, [helper]) })
    and (not is_small_catalog(stock.state) or by_name.size <= small_catalog_size)
    and every label in labels {
      every name: Text {
        if is_provider(stock, label, name) { by_name.has(name) }
      }
    }
}

// They're all in stock, and every way to complete the lineup adds one of them.
spec fn are_candidates(stock: Stock, lineup: Lineup, overlays: [Overlay]) -> Bool {
  are_in_stock(stock, overlays) and every stack: List<Overlay> {
    if completes(stock, lineup, stack) {
      any helper in stack {
        not is_among(helper, lineup.line) and any other in overlays { other.name == helper.name }
      }
    }
  }
}

// No stack completes the lineup with this as one of up to `room` helpers.
spec fn is_ruled_out(name: Str, room: Int, stock: Stock, lineup: Lineup) -> Bool {
  opaque
  every stack: List<Overlay> {
    if completes(stock, lineup, stack) and stack.size <= lineup.line.size + room {
      every overlay in stack { overlay.name != name or is_among(overlay, lineup.line) }
    }
  }
}

spec fn are_ruled_out(names: Set<Text>, room: Int, stock: Stock, lineup: Lineup) -> Bool {
  every name in names { is_ruled_out(name, room, stock, lineup) }
}

// No stack completes the lineup with up to `room` helpers, provided that the search was right to
// pass over the ones that it had tried.
spec fn nothing_is_missed(tried: Set<Text>, room: Int, stock: Stock, lineup: Lineup) -> Bool {
  not are_ruled_out(tried, room, stock, lineup) or every stack: List<Overlay> {
    if completes(stock, lineup, stack) { stack.size > lineup.line.size + room }
  }
}

// On the same proviso, it was right to try each one since, and to pass these candidates.
spec fn nothing_is_missed_yet(
  tried_at_first: Set<Text>,
  tried: Set<Text>,
  passed: [Overlay],
  room: Int,
  stock: Stock,
  lineup: Lineup,
) -> Bool {
  not are_ruled_out(tried_at_first, room, stock, lineup)
    or (are_ruled_out(tried, room, stock, lineup)
      and every helper in passed { is_ruled_out(helper.name, room, stock, lineup) })
}

proof fn fewer_are_no_more(fewer: [Overlay], all: [Overlay]) {
  require are_among(fewer, all), has_distinct_names(fewer)
  claim fewer.size <= all.size

  pigeonhole(fewer, overlay => overlay.name, all.map(overlay => overlay.name))
}

proof fn a_plan_completes_the_start(
  stock: Stock,
  question: PlanQuestion,
  start: Lineup,
  stack: [Overlay],
) {
  require stock.left_out == question.left_out,
    is_start(start, stock.state, question),
    is_plan(stock.state, question, stack)
  claim completes(stock, start, stack) and stack.size >= question.chosen.size
  claim is_self_contained(start.board) and share_no_pin_group(start.board, start.line)

  works_means(start.board, stack)
  fewer_are_no_more(start.line, stack)
}

proof fn a_waiting_lineup_needs_more(stock: Stock, lineup: Lineup, stack: [Overlay]) {
  require fit_together(stock, lineup.board, lineup.line), not lineup.is_all_placed()
  require completes(stock, lineup, stack)

  about completes(stock, lineup, stack)
  claim stack.size > lineup.line.size

  someone_needs_help(lineup, stack)
  if stack.find_where(overlay => not is_among(overlay, lineup.line)) is some(at) {
    fewer_are_no_more(lineup.line + [stack[at]], stack)
  }
}

spec fn can_join(helper: Overlay, room: Int, lineup: Lineup) -> Bool {
  (room != 1 or lineup.is_ready_for(helper))
    and are_apart(lineup.board, helper.layer)
    and every other in lineup.line { are_apart(other.layer, helper.layer) }
}

// With room for one helper, a stack has nothing but that one and what's in line.
proof fn there_is_one_last_helper(helper: Overlay, line: [Overlay], stack: [Overlay]) {
  require has_distinct_names(line), has_distinct_names(stack), are_among(line, stack)
  require is_among(helper, stack), not is_among(helper, line), stack.size <= line.size + 1
  claim are_among(stack, line + [helper])

  if stack.find_where(overlay => not is_among(overlay, line + [helper])) is some(at) {
    fewer_are_no_more(line + [helper] + [stack[at]], stack)
  }
}

proof fn when_a_helper_can_join(helper: Overlay, room: Int, stock: Stock, lineup: Lineup) {
  require fit_together(stock, lineup.board, lineup.line), are_in_stock(stock, [helper])
  require not lineup.is_all_placed()

  about can_join(helper, room, lineup), fit_together(stock, lineup.board, lineup.line)
  claim can_join(helper, room, lineup) or is_ruled_out(helper.name, room, stock, lineup)

  prove every stack: List<Overlay> {
    if completes(stock, lineup, stack)
        and stack.size <= lineup.line.size + 1
        and is_among(helper, stack)
        and not is_among(helper, lineup.line) {
      lineup.is_ready_for(helper)
    }
  } by {
    there_is_one_last_helper(helper, lineup.line, stack)
    the_last_helper_is_ready(lineup, stack, helper)
  }
}

proof fn once_a_helper_has_joined(
  helper: Overlay,
  room: Int,
  stock: Stock,
  lineup: Lineup,
  longer: Lineup,
) {
  require fit_together(stock, lineup.board, lineup.line),
    are_in_stock(stock, [helper]),
    can_join(helper, room, lineup),
    every other in lineup.line { other.name != helper.name }
  require identical(longer.board, lineup.board), identical(longer.line, lineup.line + [helper])

  about can_join(helper, room, lineup), fit_together(stock, longer.board, longer.line)
  claim fit_together(stock, longer.board, longer.line)
  claim is_ruled_out(helper.name, room, stock, lineup) or any stack: List<Overlay> {
    completes(stock, longer, stack) and stack.size <= lineup.line.size + room
  }
}

proof fn what_is_ruled_out_stays_so(
  was: Set<Text>,
  tried: Set<Text>,
  helper: Overlay,
  room: Int,
  stock: Stock,
  lineup: Lineup,
  longer: Lineup,
) {
  require every name in tried { was.has(name) or name == helper.name }
  require identical(longer.board, lineup.board), identical(longer.line, lineup.line + [helper])

  about are_ruled_out(was, room, stock, lineup),
    can_join(helper, room, lineup),
    are_ruled_out(tried, room - 1, stock, longer)
  claim if are_ruled_out(was, room, stock, lineup) { are_ruled_out(tried, room - 1, stock, longer) }

  prove every stack: List<Overlay> {
    if completes(stock, longer, stack) { completes(stock, lineup, stack) }
  }
}

proof fn providers_are_candidates(
  stock: Stock,
  lineup: Lineup,
  wanted: [Name],
  overlays: [Overlay],
) {
  require every stack: List<Overlay> {
    if completes(stock, lineup, stack) {
      any label in wanted { lineup.gets_help_from(stack, label) }
    }
  }

  require are_in_stock(stock, overlays),
    every label in wanted { are_providers(stock, label, overlays) }
  claim are_candidates(stock, lineup, overlays)
}

proof fn every_candidate_is_ruled_out(
  tried: Set<Text>,
  candidates: [Overlay],
  room: Int,
  stock: Stock,
  lineup: Lineup,
) {
  require are_candidates(stock, lineup, candidates)

  about are_candidates(stock, lineup, candidates), nothing_is_missed(tried, room, stock, lineup)
  claim if (every helper in candidates { is_ruled_out(helper.name, room, stock, lineup) }) {
    nothing_is_missed(tried, room, stock, lineup)
  }
}
