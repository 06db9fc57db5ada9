// The search for helpers. It adds one to the line at a time, and goes back to try the others.
part of planner

type Search {
  chosen_count: Size,
  budget: Budget,
  providers: Providers = Providers {},

  // The names of the overlays in line, and of each helper that had its turn before one of those.
  // Passing over them means that a set of helpers is tried once, and not in every order.
  tried: Set<Text>,
}

// Adds up to `room` helpers so that everything is placed, or returns none if that can't be done
// with untried ones. Provided that fewer wouldn't do, it takes the set of helpers that's first by
// name.
//
// It's proved that what it finds works, that it misses nothing, and that it has enough steps for a
// small catalog. Each of those arguments has its own file in src/proofs/.
fn Search.complete(edit self, stock: Stock, lineup: Lineup, room: Size) -> Lineup? {
  proved require @can_go_on_from(lineup, stock)
  decreases room
  claim if room == 0 { succeeds }
  claim if succeeds { @is_back_to(old self, stock) }
  claim if succeeds { works_if_found(result, room, stock, lineup) }
  claim if succeeds and result is none { nothing_is_missed(old @tried, room, stock, lineup) }

  spec least_left = (old self).least_left_after_completing(lineup, room)
  claim if can_afford(stock, least_left) { succeeds and @unreserved_steps() >= least_left }

  if lineup.is_all_placed() { return lineup }
  if room == 0 { return none }

  proof finding_comes_first(self, lineup, room)
  candidates = find_candidates(stock, lineup, edit @providers, edit @budget)
  var best: Lineup? = none, tried_here = List<Text>()
  for turn, helper in candidates.value {
    invariant differ_by(@tried, old @tried, tried_here) and are_tries(@tried, stock.state, lineup)
    invariant works_if_found(best, room, stock, lineup)
    invariant best is not none
      or nothing_is_missed_yet(old @tried, @tried, candidates.value[..turn], room, stock, lineup)
    invariant @has_enough_from(turn, least_left, room, stock, lineup)

    proof the_price_of_a_turn(self, lineup, room, turn)
    if not is_worth_trying(helper, lineup, room, edit @budget) { continue }
    if not @tried.add(helper.name) { continue }

    tried_here.push(helper.name)
    longer = joined(lineup, helper, edit @budget)

    // allow(deep-input): there's only room for three helpers.
    found = @complete(stock, longer, room - 1) else continue
    if best is not some(earlier) or @names_of_helpers(found) < @names_of_helpers(earlier) {
      best = found
    }

    // The candidates are in order of name, so no later one would be a better last helper.
    if room == 1 { break }
  }

  remove_each(edit @tried, tried_here)
  best
}

fn remove_each(edit tried: Set<Text>, names: [Text]) {
  claim every was: Set<Text> {
    if differ_by(old tried, was, names) { differ_by(tried, was, []) }
  }

  for at, name in names {
    invariant every was: Set<Text> {
      if differ_by(old tried, was, names) { differ_by(tried, was, names[at..]) }
    }

    tried.swap_remove(name)
  }
}

fn is_worth_trying(helper: Overlay, lineup: Lineup, room: Size, edit budget: Budget) -> Bool {
  claim if succeeds { result == can_join(helper, room, lineup) }
  claim if is_cheap_to_try(helper) and old budget.steps_left >= asking_price(lineup.line.size) {
    succeeds and budget.steps_left >= old budget.steps_left - asking_price(lineup.line.size)
  }

  proof few_are_placed(lineup)

  // Nothing more is placed until the last helper is, so that one can't wait for anything.
  if room == 1 {
    budget.spend(1 + helper.layer.references.size * (1 + lineup.placed.size))
    if not lineup.is_ready_for(helper) { return false }
  }

  budget.spend((1 + helper.layer.pin_groups.size) * (1 + lineup.line.size))
  not contests(helper, lineup.board, lineup.line)
}

fn joined(lineup: Lineup, helper: Overlay, edit budget: Budget) -> Lineup {
  claim if succeeds {
    identical(result.board, lineup.board) and identical(result.line, lineup.line + [helper])
  }

  claim if is_cheap_to_try(helper)
      and are_cheap_to_try(lineup.line)
      and old budget.steps_left >= joining_price(lineup.line.size) {
    succeeds and budget.steps_left >= old budget.steps_left - joining_price(lineup.line.size)
  }

  names = copy_steps + lineup.count_missing() + helper.layer.references.size
  budget.spend(keep_steps + names * (1 + lineup.line.size + copy_steps))
  var longer = copy lineup
  longer.add(helper)
  longer
}

fn contests(overlay: Overlay, board: Layer, others: [Overlay]) -> Bool {
  claim result
    == not (are_apart(board, overlay.layer)
      and every other in others { are_apart(other.layer, overlay.layer) })

  board.pin_groups.has_any(overlay.layer.pin_groups)
    or others.any(other => other.layer.pin_groups.has_any(overlay.layer.pin_groups))
}

// The overlays that follow the chosen ones in line, in order of name.
fn helpers_in(lineup: Lineup, chosen_count: Size) -> List<Overlay> {
  lineup.line[chosen_count..].sorted_by(helper => helper.name[..])
}

fn Search.names_of_helpers(self, lineup: Lineup) -> List<Text> {
  helpers_in(lineup, @chosen_count).map(helper => helper.name)
}
