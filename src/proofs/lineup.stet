part of lineup

// `missing` has just the references that nothing reaches, and each overlay was ready when it was
// placed.
spec fn is_up_to_date(
  board: Layer,
  line: [Overlay],
  missing: [List<Name>],
  placed: [Size],
) -> Bool {
  missing.size == line.size
    and placed.all_distinct(at => at)
    and (every at in placed { at < line.size and missing[at].is_empty() })
    and (every at, labels in missing {
      every label in labels {
        line[at].layer.references.has(label)
          and not is_reached(board, line, placed, placed.size, label)
      }
    })
    and (every at, labels in missing {
      every label in line[at].layer.references {
        labels.has(label) or is_reached(board, line, placed, placed.size, label)
      }
    })
    and every turn, at in placed {
      every label in line[at].layer.references { is_reached(board, line, placed, turn, label) }
    }
}

// The label is on the board, or on one of the first `count` overlays that were placed.
spec fn is_reached(board: Layer, line: [Overlay], placed: [Size], count: Int, label: Name) -> Bool {
  board.labels.has(label) or any turn, at in placed {
    turn < count and at < line.size and line[at].layer.labels.has(label)
  }
}

spec fn Lineup.is_waiting(self, overlay: Overlay) -> Bool {
  any at, other in @line { identical(other, overlay) and not @missing[at].is_empty() }
}

// Take any stack that's in order and has all that's in line. Whichever waiting overlay comes first
// in it has to get each label that it's missing from some overlay that isn't in line.
pub proof fn someone_needs_help(lineup: Lineup, stack: [Overlay]) {
  require is_in_order(lineup.board, stack),
    are_among(lineup.line, stack),
    not lineup.is_all_placed()
  claim any labels in lineup.missing {
    not labels.is_empty() and every label in labels { lineup.gets_help_from(stack, label) }
  }

  prove any overlay in stack { lineup.is_waiting(overlay) }

  if stack.find_where(overlay => lineup.is_waiting(overlay)) is some(first) {
    prove every at, labels in lineup.missing {
      if identical(lineup.line[at], stack[first]) {
        every label in labels { lineup.gets_help_from(stack, label) }
      }
    }
  }
}

// And so does any label that's missing, if nothing in line declares it.
pub proof fn an_undeclared_label_needs_help(lineup: Lineup, stack: [Overlay], label: Name) {
  require is_in_order(lineup.board, stack), are_among(lineup.line, stack)
  require any labels in lineup.missing { labels.has(label) }
  require every overlay in lineup.line { not overlay.layer.labels.has(label) }
  claim lineup.gets_help_from(stack, label)
}

proof fn a_waiting_one_is_not_ready(lineup: Lineup, overlay: Overlay) {
  claim if lineup.is_waiting(overlay) {
    any label in overlay.layer.references { not lineup.reaches(label) }
  }
}

// If a helper is the stack's only other overlay, it comes before all that are waiting.
pub proof fn the_last_helper_is_ready(lineup: Lineup, stack: [Overlay], helper: Overlay) {
  require is_in_order(lineup.board, stack), are_among(lineup.line, stack)
  require are_among(stack, lineup.line + [helper]), not lineup.is_all_placed()
  claim lineup.is_ready_for(helper)

  prove any overlay in stack { lineup.is_waiting(overlay) }

  if stack.find_where(it => lineup.is_waiting(it) or identical(it, helper)) is some(first) {
    prove every at in 0..first {
      every label in stack[at].layer.labels { lineup.reaches(label) }
    }

    prove every label in stack[first].layer.references { lineup.reaches(label) }

    // So that one isn't missing anything, and has to be the helper.
    a_waiting_one_is_not_ready(lineup, stack[first])
  }
}

// Whether they can all be placed doesn't depend on how they're lined up.
pub proof fn any_line_of_them_is_placed(full: Lineup, other: Lineup) {
  require full.is_all_placed(), identical(full.board, other.board)
  require are_among(full.line, other.line), are_among(other.line, full.line)
  claim other.is_all_placed()

  stack = full.placed.map(at => full.line[at])
  prove are_among(full.line, stack) and are_among(stack, full.line)
  if not other.is_all_placed() { someone_needs_help(other, stack) }
}
