// Puts overlays in an order in which their references resolve. Pin groups play no part in that.
import ./compatibility { Layer }
import ./description { Name }

pub data Overlay { name: Text, layer: Layer }

// Overlays that are lined up for a board. As each one joins the line, the first in line whose
// references resolve is placed, again and again, and the rest are left waiting. That gives the same
// order as lining them all up first would, since an earlier one always goes ahead of a later one.
pub type Lineup {
  pub readonly board: Layer,
  pub readonly line: List<Overlay>,

  // For each one in line, its references to labels that aren't on the board or a placed overlay.
  pub readonly missing: List<List<Name>>,

  // The positions in line of the ones that have been placed, in that order.
  placed: List<Size>,
}

pub fn Lineup.new(board: Layer, overlays: [Overlay]) -> Lineup {
  var lineup = Lineup { board, line: [], missing: [], placed: [] }
  for overlay in overlays { lineup.add(overlay) }
  lineup
}

pub fn Lineup.add(edit self, overlay: Overlay) {
  @missing.push(overlay.layer.references.keys().filter(label => not @reaches(label)))
  @line.push(overlay)
  while next_to_place(@missing, @placed) is some(next) {
    @placed.push(next)
    for edit labels in @missing {
      labels.retain(label => not @line[next].layer.labels.has(label))
    }
  }
}

fn Lineup.reaches(self, label: Name) -> Bool {
  @board.labels.has(label) or @placed.any(at => @line[at].layer.labels.has(label))
}

fn next_to_place(missing: [List<Name>], placed: [Size]) -> Size? {
  for at, labels in missing {
    if labels.is_empty() and not placed.has(at) { return at }
  }

  none
}

pub fn Lineup.is_all_placed(self) -> Bool { @missing.all(labels => labels.is_empty()) }

// The overlays that have been placed, in that order, and then the rest as they're lined up.
pub fn Lineup.in_order(self) -> List<Overlay> {
  var stack = @placed.map(at => @line[at])
  for at, labels in @missing {
    if not labels.is_empty() { stack.push(@line[at]) }
  }

  stack
}
