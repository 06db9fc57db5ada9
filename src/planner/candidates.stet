// Which overlays are worth a turn as the next helper.
//
// While an overlay is left waiting, any plan has a helper with a label that's missing. So the
// search only tries the overlays that declare one, and the rest of the catalog costs it nothing.
part of planner

// The overlays that declare each label that a search has asked about. It only pays to read them
// once.
type Providers { by_label: Map<Name, Frozen<List<Overlay>>> = Map() }

// Every way to complete this lineup has one of these helpers. They're in order of name, each once.
fn find_candidates(
  stock: Stock,
  lineup: Lineup,
  edit providers: Providers,
  edit budget: Budget,
) -> Frozen<List<Overlay>> {
  proved require providers.are_from(stock) and not lineup.is_all_placed()
  proved require are_in_stock(stock, lineup.line)
  claim providers.are_from(stock)
  claim if succeeds {
    are_candidates(stock, lineup, result.value) and are_few(stock, result.value)
  }

  spec least_left = unreserved_steps(old budget, old providers) - finding_price(lineup.line.size)
  claim if can_afford(stock, least_left) {
    succeeds and unreserved_steps(budget, providers) >= least_left
  }

  proof stored_ones_are_cheap(stock, lineup.line)
  proof few_are_missing(lineup)
  proof few_labels_are_read(providers, stock)
  budget.spend(lineup.count_missing() * (1 + lineup.line.size + count_steps))
  wanted = Set.of(wanted_labels(stock, lineup)).keys()
  prove wanted.size <= lineup.line.size
  if wanted is [label] {
    helpers = providers.of(label, stock, edit budget)

    // The proof is much slower without this step.
    proof providers_are_candidates(stock, lineup, wanted, helpers.value)
    return helpers
  }

  merged = providers.of_any(wanted, stock, edit budget)
  proof providers_are_candidates(stock, lineup, wanted, merged)
  Frozen.of(merged)
}

// Every way to complete this lineup has a helper that declares one of these labels.
fn wanted_labels(stock: Stock, lineup: Lineup) -> List<Name> {
  proved require not lineup.is_all_placed()
  claim result.size <= lineup.line.size
  claim every label in result {
    any overlay in lineup.line { overlay.layer.references.has(label) }
  }

  claim every stack: List<Overlay> {
    if completes(stock, lineup, stack) {
      any label in result { lineup.gets_help_from(stack, label) }
    }
  }

  // A label that nothing in line declares has to come from a helper. The rarest has the fewest to
  // try.
  undeclared = lineup.missing.flat_map(labels => {
    labels.filter(label => not lineup.line.any(overlay => overlay.layer.labels.has(label)))
  })

  if undeclared.min_by(label => stock.count_declaring(label)) is some(rarest) {
    prove every stack: List<Overlay> {
      if completes(stock, lineup, stack) { lineup.gets_help_from(stack, rarest) }
    } by {
      an_undeclared_label_needs_help(lineup, stack, rarest)
    }

    return [rarest]
  }

  // The overlays are waiting for each other. Whichever goes first needs a helper for all that it's
  // missing, so one label from each will do.
  firsts = lineup.missing.filter_map(labels => labels.first())
  prove every stack: List<Overlay> {
    if completes(stock, lineup, stack) {
      any label in firsts { lineup.gets_help_from(stack, label) }
    }
  } by {
    someone_needs_help(lineup, stack)
  }

  firsts
}

// The overlays that declare a label, in order of name.
fn Providers.of(
  edit self,
  label: Name,
  stock: Stock,
  edit budget: Budget,
) -> Frozen<List<Overlay>> {
  proved require @are_from(stock) and is_referred_to(stock.state, label)
  claim @are_from(stock)
  claim if succeeds {
    are_providers(stock, label, result.value) and are_few(stock, result.value)
  }

  spec least_left = unreserved_steps(old budget, old self)
  claim if can_afford(stock, least_left) {
    succeeds and unreserved_steps(budget, self) >= least_left
  }

  if @by_label.get(label) is some(known) { return known }

  proof there_are_few_labels(stock.state, @by_label.keys() + [label])
  budget.spend((1 + stock.count_declaring(label)) * read_steps)
  found = Frozen.of(stock.declaring(label))
  @by_label[label] = found
  found
}

// The overlays that declare any of these labels, in order of name, each once.
fn Providers.of_any(edit self, labels: [Name], stock: Stock, edit budget: Budget) -> List<Overlay> {
  proved require @are_from(stock)
  proved require every label in labels { is_referred_to(stock.state, label) }
  claim @are_from(stock)
  claim if succeeds { are_in_stock(stock, result) and are_few(stock, result) }
  claim if succeeds {
    every label in labels { are_providers(stock, label, result) }
  }

  spec at_first = unreserved_steps(old budget, old self)
  spec least_left = at_first - merging_price(labels.size, small_catalog_size)
  claim if can_afford(stock, least_left) {
    succeeds and unreserved_steps(budget, self) >= least_left
  }

  var by_name = Map<Text, Overlay>()
  for at, label in labels {
    invariant is_merge_of(labels[..at], stock, by_name)
    invariant if can_afford(stock, least_left) {
      unreserved_steps(budget, self) >= at_first - merging_price(at, by_name.size)
    }

    helpers = @of(label, stock, edit budget)
    proof few_labels_are_read(self, stock)
    for turn, helper in helpers.value {
      // The map has this label's earlier providers too, and each of those has cost one more step.
      invariant is_merge_of(labels[..at], stock, by_name)
      invariant every done in helpers.value[..turn] { by_name.has(done.name) }
      invariant if can_afford(stock, least_left) {
        unreserved_steps(budget, self) >= at_first - merging_price(at, by_name.size) - turn
      }

      budget.spend(1)
      if by_name.has(helper.name) { continue }

      proof there_are_few_names(stock.state, by_name.keys() + [helper.name])
      budget.spend(keep_steps)
      by_name[helper.name] = helper
    }
  }

  merged = by_name.values().sorted_by(helper => helper.name[..])
  prove every name, _ in by_name {
    any helper in merged { helper.name == name }
  }

  merged
}
