// The overlays that a search may take its helpers from.
part of planner

// The overlays that helpers come from: the catalog's, apart from those that are left out. The
// search sees nothing else, so it takes the same steps as it would if they had never been uploaded.
// No steps are spent on counting those or passing over them, which happens once for each label in
// up to 32 files.
type Stock {
  state: read State,
  left_out: [Text],
  left_out_counts: Map<Name, Int>,  // how many of those declare each label
}
  claim every _, count in @left_out_counts { count >= 0 }

fn Stock.new(state: State, left_out: [Text]) -> Stock {
  claim if succeeds {
    identical(result.state, state) and result.left_out == left_out
  }

  var left_out_counts = Map<Name, Int>()
  for name in left_out {
    for label in overlay_named(state, name).layer.labels { left_out_counts.increment(label) }
  }

  Stock { state, left_out, left_out_counts }
}

fn Stock.count_declaring(self, label: Name) -> Int {
  claim result <= @state.overlays().size

  @state.count_declaring(:overlay, label) - (@left_out_counts.get(label) else 0)
}

// In order of name.
fn Stock.declaring(self, label: Name) -> List<Overlay> {
  claim are_providers(self, label, result) and result.size <= @state.overlays().size

  names = @state.declaring(:overlay, label).filter(name => not @left_out.has(name.lower_ascii()))
  names.map(name => overlay_named(@state, name)) catch _ {
    panic("the index has only stored names")
  }
}

fn overlay_named(state: State, name: Str) -> Overlay {
  claim if succeeds {
    are_stored(state, [result]) and result.name == name.lower_ascii()
  }

  Overlay { name: name.lower_ascii(), layer: state.entry(:overlay, name).description }
}

spec fn are_in_stock(stock: Stock, overlays: [Overlay]) -> Bool {
  are_stored(stock.state, overlays) and has_none_of(overlays, stock.left_out)
}

spec fn is_provider(stock: Stock, label: Name, name: Text) -> Bool {
  name == name.lower_ascii()
    and not stock.left_out.has(name)
    and stock.state.stored(:overlay, name) is some(entry)
    and entry.description.labels.has(label)
}

// They're all in stock, and no other overlay in stock declares the label.
spec fn are_providers(stock: Stock, label: Name, overlays: [Overlay]) -> Bool {
  are_in_stock(stock, overlays) and every name: Text {
    if is_provider(stock, label, name) {
      any overlay in overlays { overlay.name == name }
    }
  }
}

spec fn is_stored_name(state: State, name: Str) -> Bool {
  name == name.lower_ascii() and state.stored(:overlay, name) is not none
}

// Some overlay in the catalog refers to this label.
spec fn is_referred_to(state: State, label: Name) -> Bool {
  any (_, entry) in state.overlays() { entry.description.references.has(label) }
}
