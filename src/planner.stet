// Plans a stack: finds the helpers that some overlays need on a board, and puts them all in order.
part planner/budget, planner/candidates, planner/search, planner/stock
part proofs/plans_work, proofs/nothing_missed, proofs/steps

import ./compatibility { Layer, max_overlays }
import ./description { Name }
import ./lineup {
  an_undeclared_label_needs_help, any_line_of_them_is_placed, are_among, is_among, is_in_order,
  Lineup, Overlay, someone_needs_help, the_last_helper_is_ready,
}
import ./plan_definition {
  are_stored, has_none_of, is_plan, is_small_catalog, needs_helpers, small_catalog_size,
  small_overlay_size,
}
import ./plan_question { PlanQuestion }
import ./state { Entry, Key, State }

const max_helpers = 3

pub type Answer = plan(List<Overlay>) | no_plan | gave_up

// Fails with 404 if the board or an overlay isn't in the catalog.
pub fn plan(state: State, question: PlanQuestion, limit: Size = max_steps) -> Answer {
  // The harm: someone solders a plan that doesn't work, or that lacks an overlay that they wanted.
  claim if succeeds and result is :plan(stack) { is_plan(state, question, stack) }

  // Or it has a part that they've said they can't get.
  claim if succeeds and result is :plan(stack) {
    every name in question.left_out {
      every overlay in stack { overlay.name != name }
    }
  }

  // Or they buy a helper that they don't need, or drop a project that could have worked.
  claim if succeeds and result is :plan(stack) {
    needs_helpers(state, question, stack.size - question.chosen.size)
  }

  claim if succeeds and result is :no_plan {
    every stack: List<Overlay> { not is_plan(state, question, stack) }
  }

  // Whatever the limit, it only gives up if the chosen overlays can't work by themselves.
  claim if succeeds and result is :gave_up { needs_helpers(state, question, 1) }

  // And at the usual limit, a small catalog always gets a plan or "no plan".
  claim if succeeds and limit == max_steps and is_small_catalog(state) { result is not :gave_up }

  // A plan can neither have nor lack an overlay that's both chosen and left out.
  claim if succeeds and (any name in question.chosen { question.left_out.has(name) }) {
    result is :no_plan
  }

  start = line_up(state, question)
  stock = Stock(state, question.left_out)
  prove every stack: List<Overlay> {
    if is_plan(state, question, stack) {
      completes(stock, start, stack)
        and stack.size >= question.chosen.size
        and is_self_contained(start.board)
        and share_no_pin_group(start.board, start.line)
    }
  } by {
    a_plan_completes_the_start(stock, question, start, stack)
  }

  if question.chosen.any(name => question.left_out.has(name)) or is_hopeless(start) {
    return :no_plan
  }

  proof there_are_few_names(state, question.chosen)
  prove if is_small_catalog(state) {
    small_catalog_labels * read_price + planning_price(question.chosen.size, 0) <= max_steps
  } by {
    the_limit_is_enough(question.chosen.size)
  }

  // The smallest searches come first, so whatever is found has the fewest helpers.
  var search = Search {
    chosen_count: question.chosen.size,
    budget: Budget { steps_left: limit },
    tried: Set.of(question.chosen),
  }

  for room in 0..min(max_helpers, max_overlays - question.chosen.size) + 1 {
    invariant needs_helpers(state, question, room)
    invariant differ_by(search.tried, Set.of(question.chosen), [])
    invariant if limit == max_steps and is_small_catalog(state) {
      search.unreserved_steps() >= planning_price(question.chosen.size, room)
    }

    prove are_ruled_out(search.tried, room, stock, start)
    found = search.complete(stock, start, room) catch GaveUp { return :gave_up }
    full = found else continue
    stack = in_final_order(start, full)
    proof a_full_lineup_gives_a_plan(stock, question, start, full, stack)
    return :plan(stack)
  }

  :no_plan
}

// The search lines up helpers as it finds them, and a plan has them lined up by name.
fn in_final_order(start: Lineup, full: Lineup) -> List<Overlay> {
  proved require extends(full, start) and full.is_all_placed() and has_distinct_names(full.line)
  claim is_ordering_of(full, result)

  var lineup = copy start
  helpers = helpers_in(full, start.line.size)
  for at, helper in helpers {
    invariant identical(lineup.line, start.line + helpers[..at])

    lineup.add(helper)
  }

  prove is_permutation(lineup.line, full.line)
  proof any_line_of_them_is_placed(full, lineup)
  lineup.in_order()
}

// The chosen overlays alone.
pub fn line_up(state: State, question: PlanQuestion) -> Lineup {
  claim if succeeds { is_start(result, state, question) }

  Lineup(
    state.entry(:board, question.board).description,
    question.chosen.map(name => overlay_named(state, name)),
  )
}

// No helper can resolve a board's own reference, or free a pin group.
fn is_hopeless(lineup: Lineup) -> Bool {
  claim result
    == not (is_self_contained(lineup.board) and share_no_pin_group(lineup.board, lineup.line))

  if not lineup.board.labels.has_all(lineup.board.references) { return true }

  for at, overlay in lineup.line {
    if contests(overlay, lineup.board, lineup.line[..at]) { return true }
  }

  false
}
