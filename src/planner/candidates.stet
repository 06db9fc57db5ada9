// Which overlays are worth a turn as the next helper.
//
// While an overlay is left waiting, any plan has a helper with a label that's missing. So the
// search only tries the overlays that declare one, and the rest of the catalog costs it nothing.
part of planner

// Every way to complete this lineup has one of these helpers. They're in order of name, each once.
fn Search.candidates(edit self, stock: Stock, lineup: Lineup) -> Frozen<List<Overlay>> {
  proved require @knows_providers(stock) and not lineup.is_all_placed()
  proved require are_stored(stock.state, lineup.line)
  claim @knows_providers(stock) and @has_only_read(old self)
  claim if succeeds { are_candidates(stock, lineup, result.value) }
  claim if succeeds and is_small_catalog(stock.state) { result.value.size <= small_catalog_size }

  spec least_left = (old self).unreserved_steps() - finding_price(lineup.line.size)
  claim if is_small_catalog(stock.state) and least_left >= 0 {
    if fails failure { failure is not GaveUp } else { @unreserved_steps() >= least_left }
  }

  proof stored_ones_are_cheap(stock.state, lineup.line)
  proof few_are_missing(lineup)
  proof few_labels_are_read(self, stock)
  @spend(lineup.count_missing() * (1 + lineup.line.size + count_steps))
  wanted = Set.of(wanted_labels(stock, lineup)).keys()
  prove wanted.size <= lineup.line.size
  if wanted is [label] { return @providers_of(stock, label) }

  providers = @providers_of_any(stock, wanted)
  proof providers_are_candidates(stock, lineup, wanted, providers)
  Frozen.of(providers)
}

// In order of name, each once.
fn Search.providers_of_any(edit self, stock: Stock, labels: [Name]) -> List<Overlay> {
  proved require @knows_providers(stock)
  proved require every label in labels { is_referred_to(stock.state, label) }
  claim @knows_providers(stock) and @has_only_read(old self)
  claim if succeeds {
    are_in_stock(stock, result) and every label in labels { are_providers(stock, label, result) }
  }

  claim if succeeds and is_small_catalog(stock.state) { result.size <= small_catalog_size }

  spec can_pay = is_small_catalog(stock.state)
    and (old self).unreserved_steps() >= merging_price(labels.size, small_catalog_size)
  claim if can_pay {
    if fails failure {
      failure is not GaveUp
    } else {
      @unreserved_steps()
        >= (old self).unreserved_steps() - merging_price(labels.size, small_catalog_size)
    }
  }

  var by_name = Map<Text, Overlay>()
  for at, label in labels {
    invariant is_merge_of(labels[..at], stock, by_name)
    invariant if can_pay {
      @unreserved_steps() >= (old self).unreserved_steps() - merging_price(at, by_name.size)
    }

    providers = @providers_of(stock, label)
    proof few_labels_are_read(self, stock)
    for turn, helper in providers.value {
      // The map has this label's earlier providers too, and each of those has cost one more step.
      invariant is_merge_of(labels[..at], stock, by_name)
      invariant every done in providers.value[..turn] { by_name.has(done.name) }
      invariant if can_pay {
        @unreserved_steps()
          >= (old self).unreserved_steps() - merging_price(at, by_name.size) - turn
      }

      @spend(1)
      if by_name.has(helper.name) { continue }

      proof there_are_few_names(stock.state, by_name.keys() + [helper.name])
      @spend(keep_steps)
      by_name[helper.name] = helper
    }
  }

  merged = by_name.values().sorted_by(helper => helper.name[..])
  prove every name, _ in by_name {
    any helper in merged { helper.name == name }
  }

  merged
}

// Every way to complete this lineup has a helper that declares one of these labels.
fn wanted_labels(stock: Stock, lineup: Lineup) -> List<Name> {
  proved require not lineup.is_all_placed()
  claim result.size <= lineup.line.size
  claim every label in result {
    any overlay in lineup.line { overlay.layer.references.has(label) }
  }

  claim every stack: List<Overlay> {
    if completes(stock, lineup, stack) {
      any label in result { lineup.gets_help_from(stack, label) }
    }
  }

  // A label that nothing in line declares has to come from a helper. The rarest has the fewest to
  // try.
  undeclared = lineup.missing.flat_map(labels => {
    labels.filter(label => not lineup.line.any(overlay => overlay.layer.labels.has(label)))
  })

  if undeclared.min_by(label => stock.count_declaring(label)) is some(rarest) {
    prove every stack: List<Overlay> {
      if completes(stock, lineup, stack) { lineup.gets_help_from(stack, rarest) }
    } by {
      an_undeclared_label_needs_help(lineup, stack, rarest)
    }

    return [rarest]
  }

  // The overlays are waiting for each other. Whichever goes first needs a helper for all that it's
  // missing, so one label from each will do.
  firsts = lineup.missing.filter_map(labels => labels.first())
  prove every stack: List<Overlay> {
    if completes(stock, lineup, stack) {
      any label in firsts { lineup.gets_help_from(stack, label) }
    }
  } by {
    someone_needs_help(lineup, stack)
  }

  firsts
}

// The overlays that declare a label, in order of name.
fn Search.providers_of(edit self, stock: Stock, label: Name) -> Frozen<List<Overlay>> {
  proved require @knows_providers(stock) and is_referred_to(stock.state, label)
  claim @knows_providers(stock) and @has_only_read(old self)
  claim if succeeds { are_providers(stock, label, result.value) }
  claim if succeeds and is_small_catalog(stock.state) { result.value.size <= small_catalog_size }
  claim if is_small_catalog(stock.state) and (old self).unreserved_steps() >= 0 {
    if fails failure {
      failure is not GaveUp
    } else {
      @unreserved_steps() >= (old self).unreserved_steps()
    }
  }

  if @providers.get(label) is some(known) { return known }

  proof there_are_few_labels(stock.state, @providers.keys() + [label])
  @spend((1 + stock.count_declaring(label)) * read_steps)
  found = Frozen.of(stock.declaring(label))
  @providers[label] = found
  found
}
