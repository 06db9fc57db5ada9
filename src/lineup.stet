// Puts overlays in an order in which their references resolve. Pin groups play no part in that.
part proofs/lineup

import ./compatibility { Layer }
import ./description { Name }

pub data Overlay { name: Text, layer: Layer }

// Overlays that are lined up for a board. As each one joins the line, the first in line whose
// references resolve is placed, again and again, and the rest are left waiting. That gives the same
// order as lining them all up first would, since an earlier one always goes ahead of a later one.
pub type Lineup {
  pub readonly board: Layer,
  pub readonly line: List<Overlay>,

  // For each one in line, its references to labels that aren't on the board or a placed overlay.
  pub readonly missing: List<List<Name>>,

  // The positions in line of the ones that have been placed, in that order.
  pub readonly placed: List<Size>,
}
  claim is_up_to_date(@board, @line, @missing, @placed)
  claim every at, labels in @missing { @placed.has(at) or not labels.is_empty() }
  claim every at, labels in @missing { labels.size <= @line[at].layer.references.size }

// Every reference is to a label on the board, or on an overlay that's earlier in the stack.
pub spec fn is_in_order(board: Layer, stack: [Overlay]) -> Bool {
  every at, overlay in stack {
    every label in overlay.layer.references {
      board.labels.has(label) or any earlier in 0..at { stack[earlier].layer.labels.has(label) }
    }
  }
}

pub spec fn is_among(overlay: Overlay, overlays: [Overlay]) -> Bool {
  any other in overlays { identical(other, overlay) }
}

pub spec fn are_among(some_overlays: [Overlay], overlays: [Overlay]) -> Bool {
  every overlay in some_overlays { is_among(overlay, overlays) }
}

// The stack has an overlay that declares this label, and that isn't in line.
pub spec fn Lineup.gets_help_from(self, stack: [Overlay], label: Name) -> Bool {
  any helper in stack {
    helper.layer.labels.has(label) and not is_among(helper, @line)
  }
}

pub fn Lineup.new(board: Layer, overlays: [Overlay]) -> Lineup {
  claim identical(result.board, board) and identical(result.line, overlays)

  var lineup = Lineup { board, line: [], missing: [], placed: [] }
  for overlay in overlays { lineup.add(overlay) }
  lineup
}

pub fn Lineup.add(edit self, overlay: Overlay) {
  claim identical(@board, old @board) and identical(@line, old @line + [overlay])

  @missing.push(overlay.layer.references.keys().filter(label => not @reaches(label)))
  @line.push(overlay)
  while next_to_place(@missing, @placed) is some(next) {
    invariant is_up_to_date(@board, @line, @missing, @placed)

    @placed.push(next)
    for edit labels in @missing {
      labels.retain(label => not @line[next].layer.labels.has(label))
    }
  }
}

// Whether this overlay would be placed as soon as it joined the line.
pub fn Lineup.is_ready_for(self, overlay: Overlay) -> Bool {
  overlay.layer.references.all(label => @reaches(label))
}

fn Lineup.reaches(self, label: Name) -> Bool {
  @board.labels.has(label) or @placed.any(at => @line[at].layer.labels.has(label))
}

fn next_to_place(missing: [List<Name>], placed: [Size]) -> Size? {
  claim if result is some(at) {
    at < missing.size and missing[at].is_empty() and not placed.has(at)
  }

  claim if result is none {
    every at, labels in missing { placed.has(at) or not labels.is_empty() }
  }

  for at, labels in missing {
    if labels.is_empty() and not placed.has(at) { return at }
  }

  none
}

pub fn Lineup.is_all_placed(self) -> Bool { @missing.all(labels => labels.is_empty()) }

pub fn Lineup.count_missing(self) -> Int { @missing.sum(labels => labels.size) }

// The overlays that have been placed, in that order, and then the rest as they're lined up.
pub fn Lineup.in_order(self) -> List<Overlay> {
  claim if @is_all_placed() { is_in_order(@board, result) }
  claim if @is_all_placed() {
    result.size == @line.size and are_among(result, @line) and are_among(@line, result)
  }

  claim if @is_all_placed() and @line.all_distinct(it => it.name) {
    result.all_distinct(it => it.name)
  }

  proof pigeonhole_in_range(@placed, at => at, 0, @line.size)
  prove if @is_all_placed() { @placed.size >= @line.size } by {
    pigeonhole(range_list(0, @line.size), at => at, @placed.map(at => Int(at)))
  }

  var stack = @placed.map(at => @line[at])
  for at, labels in @missing {
    if not labels.is_empty() { stack.push(@line[at]) }
  }

  stack
}
