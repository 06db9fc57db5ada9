// Decides whether a stack works. Every verdict on the site comes from `judge`.
//
// A stack's layers are its board, at position 0, and then its overlays in order. A pairing is a
// stack with one overlay.
import json { Json }
import ./description { Description, Name }

pub const max_overlays = 32

// It's frozen so that many stacks can share it without a copy.
pub type Layer = Frozen<Description>

// The layer at `position` refers to a label that it can't reach.
pub data Unresolved { position: Size, label: Name }

// The layer at `position` claims a pin group that the earlier one at `holder` has claimed.
pub data Contested { position: Size, pin_group: Name, holder: Size }

pub data Verdict { unresolved: List<Unresolved>, contested: List<Contested> }
pub Verdict is Json  // for the matrix's cache

pub fn Verdict.is_compatible(self) -> Bool { @unresolved.is_empty() and @contested.is_empty() }

// The label is on the board, or on an overlay that's earlier than `position`.
spec fn resolves(layers: [Layer], position: Int, label: Name) -> Bool {
  any at in 0..layers.size { (at == 0 or at < position) and layers[at].labels.has(label) }
}

spec fn all_references_resolve(layers: [Layer]) -> Bool {
  every at in 0..layers.size {
    every label in layers[at].references { resolves(layers, at, label) }
  }
}

spec fn no_pin_group_is_shared(layers: [Layer]) -> Bool {
  every later in 0..layers.size {
    every group in layers[later].pin_groups {
      every earlier in 0..later { not layers[earlier].pin_groups.has(group) }
    }
  }
}

// `judge` calls exactly these stacks compatible.
pub spec fn works(layers: [Layer]) -> Bool {
  all_references_resolve(layers) and no_pin_group_is_shared(layers)
}

// Every one of these references is unresolved, and no unresolved one is left out.
spec fn are_the_unresolved(reasons: [Unresolved], layers: [Layer]) -> Bool {
  are_true = every reason in reasons {
    reason.position < layers.size
      and layers[reason.position].references.has(reason.label)
      and not resolves(layers, reason.position, reason.label)
  }

  are_complete = every position in 0..layers.size {
    every label in layers[position].references {
      resolves(layers, position, label)
        or any reason in reasons { reason.position == position and reason.label == label }
    }
  }

  are_true and are_complete
}

// Every one of these claims is contested, and no contested one is left out.
spec fn are_the_contested(reasons: [Contested], layers: [Layer]) -> Bool {
  are_true = every reason in reasons {
    reason.holder < reason.position < layers.size
      and layers[reason.holder].pin_groups.has(reason.pin_group)
      and layers[reason.position].pin_groups.has(reason.pin_group)
  }

  are_complete = every position in 0..layers.size {
    every group in layers[position].pin_groups {
      (every earlier in 0..position { not layers[earlier].pin_groups.has(group) })
        or any reason in reasons { reason.position == position and reason.pin_group == group }
    }
  }

  are_true and are_complete
}

// The holder is the first layer that claims the pin group.
spec fn name_first_holders(reasons: [Contested], layers: [Layer]) -> Bool {
  every reason in reasons {
    every at, layer in layers {
      at >= reason.holder or not layer.pin_groups.has(reason.pin_group)
    }
  }
}

// `judge` gives this verdict.
pub spec fn is_verdict_on(layers: [Layer], verdict: Verdict) -> Bool {
  judge(layers) returns _ and judge(layers) == verdict
}

pub fn judge(layers: [Layer]) -> Verdict {
  // The harm: someone solders a stack that has a dangling reference or two users of one pin group.
  claim if result.is_compatible() { all_references_resolve(layers) }
  claim if result.is_compatible() { no_pin_group_is_shared(layers) }

  // And a stack that has neither is never turned down.
  claim if all_references_resolve(layers) and no_pin_group_is_shared(layers) {
    result.is_compatible()
  }

  claim are_the_unresolved(result.unresolved, layers)
  claim are_the_contested(result.contested, layers)
  claim name_first_holders(result.contested, layers)

  // No reason is given twice.
  claim result.unresolved.all_distinct(reason => (reason.position, reason.label))
  claim result.contested.all_distinct(reason => (reason.position, reason.pin_group))

  Verdict { unresolved: find_unresolved(layers), contested: find_contested(layers) }
}

fn find_unresolved(layers: [Layer]) -> List<Unresolved> {
  claim are_the_unresolved(result, layers)
  claim result.all_distinct(reason => (reason.position, reason.label))

  var found = List<Unresolved>()
  for position, layer in layers {
    invariant every reason in found { reason.position < position }
    invariant found.all_distinct(reason => (reason.position, reason.label))

    // Nothing is under the board, so it can only reach its own labels.
    reachable = layers[..max(position, 1)]
    for label in layer.references {
      // Each reason so far is about an earlier layer or an earlier label, so the next one is new.
      invariant every reason in found {
        reason.position < position or (reason.position == position and not _rest.has(reason.label))
      }

      invariant found.all_distinct(reason => (reason.position, reason.label))

      if not reachable.any(other => other.labels.has(label)) {
        found.push(Unresolved { position, label })
      }
    }
  }

  found
}

fn find_contested(layers: [Layer]) -> List<Contested> {
  claim are_the_contested(result, layers)
  claim name_first_holders(result, layers)
  claim result.all_distinct(reason => (reason.position, reason.pin_group))

  var found = List<Contested>()
  for position, layer in layers {
    invariant every reason in found { reason.position < position }

    for pin_group in layer.pin_groups {
      invariant every reason in found {
        reason.position < position
          or (reason.position == position and not _rest.has(reason.pin_group))
      }

      if layers[..position].find_where(other => other.pin_groups.has(pin_group)) is some(holder) {
        found.push(Contested { position, pin_group, holder })
      }
    }
  }

  found
}
