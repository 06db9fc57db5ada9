// Why what the search finds is a plan.
part of planner

spec fn is_self_contained(board: Layer) -> Bool {
  every label in board.references { board.labels.has(label) }
}

spec fn are_apart(earlier: Layer, later: Layer) -> Bool {
  opaque
  (every group in later.pin_groups { not earlier.pin_groups.has(group) })
    and every group in earlier.pin_groups { not later.pin_groups.has(group) }
}

spec fn share_no_pin_group(board: Layer, overlays: [Overlay]) -> Bool {
  every at, overlay in overlays {
    are_apart(board, overlay.layer)
      and every earlier in 0..at { are_apart(overlays[earlier].layer, overlay.layer) }
  }
}

spec fn has_distinct_names(overlays: [Overlay]) -> Bool {
  overlays.all_distinct(overlay => overlay.name)
}

// They could be in one stack, if their references resolved.
spec fn fit_together(stock: Stock, board: Layer, overlays: [Overlay]) -> Bool {
  opaque
  are_in_stock(stock, overlays)
    and has_distinct_names(overlays)
    and share_no_pin_group(board, overlays)
}

spec fn is_start(lineup: Lineup, state: State, question: PlanQuestion) -> Bool {
  state.stored(:board, question.board) is some(entry)
    and identical(entry.description, lineup.board)
    and are_stored(state, lineup.line)
    and lineup.line.size == question.chosen.size
    and every at, overlay in lineup.line { overlay.name == question.chosen[at] }
}

spec fn extends(lineup: Lineup, start: Lineup) -> Bool {
  identical(lineup.board, start.board)
    and start.line.size <= lineup.line.size
    and identical(lineup.line[..start.line.size], start.line)
}

// It's `start` with up to `room` helpers, and nothing is left waiting.
spec fn is_within(lineup: Lineup, room: Int, stock: Stock, start: Lineup) -> Bool {
  extends(lineup, start)
    and lineup.line.size <= start.line.size + room
    and lineup.is_all_placed()
    and fit_together(stock, lineup.board, lineup.line)
}

spec fn works_if_found(found: Lineup?, room: Int, stock: Stock, start: Lineup) -> Bool {
  found is not some(full) or is_within(full, room, stock, start)
}

spec fn is_ordering_of(full: Lineup, stack: [Overlay]) -> Bool {
  is_in_order(full.board, stack)
    and has_distinct_names(stack)
    and stack.size == full.line.size
    and are_among(stack, full.line)
    and are_among(full.line, stack)
}

proof fn works_means(board: Layer, stack: [Overlay]) {
  claim compatibility.works([board] + stack.map(overlay => overlay.layer))
    == (is_self_contained(board) and is_in_order(board, stack) and share_no_pin_group(board, stack))
}

// Taking some of them, in any order, can't make two share a pin group.
proof fn fewer_share_no_pin_group(board: Layer, fewer: [Overlay], all: [Overlay]) {
  require share_no_pin_group(board, all), are_among(fewer, all), has_distinct_names(fewer)
  claim share_no_pin_group(board, fewer)
}

proof fn a_full_lineup_gives_a_plan(
  stock: Stock,
  question: PlanQuestion,
  start: Lineup,
  full: Lineup,
  stack: [Overlay],
) {
  require stock.left_out == question.left_out
  require is_start(start, stock.state, question), is_self_contained(start.board)
  require is_within(full, min(3, 32 - question.chosen.size), stock, start),
    is_ordering_of(full, stack)
  claim is_plan(stock.state, question, stack)

  fewer_share_no_pin_group(start.board, stack, full.line)
  works_means(start.board, stack)
}
