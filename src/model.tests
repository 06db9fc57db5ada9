// Compares the site's pages with a plain model, which is written from SPEC.md and NOTES.md and
// calls none of the site's code. Its names come from small sets, so that they often meet.
import server/scenarios
import ./helpers { cells_on, shown_on, sign_up, upload_file, with_server }

type Slot = a | b | c
type Word = x | y | z

data File { labels: List<Word>, claims: List<Word>, refs: List<Word> }
data Place { is_board: Bool, slot: Slot }

type Step = upload(Place, File) | upload_broken(Place, File) | remove(Place)
type Steps = List<Step> where it.size <= 12
type Stack = List<Slot> where 2 <= it.size <= 4

fn Place.kind(self) -> Str {
  if @is_board { "board" } else { "overlay" }
}

fn File.written_as(self, place: Place) -> Text {
  var text = "{place.kind()} {place.slot}\n"
  for word in @labels { text.add("label {word}\n") }
  for word in @claims { text.add("claim {word}\n") }
  for word in @refs { text.add("ref {word}\n") }
  text
}

// What the page of this stack should say. Its first layer is the board.
fn expected_for(layers: [(Slot, File)]) -> List<Text> {
  var labels = Set.of(layers[0].1.labels), holders = Map<Word, Text>()
  var unresolved = List<Text>(), contested = List<Text>()
  for at, (slot, file) in layers {
    number = if layers.size > 2 { " (overlay {at})" } else { "" }
    who = if at == 0 { "the board {slot}" } else { "{slot}{number}" }
    for word in Set.of(file.refs) {
      if not labels.has(word) { unresolved.push("{word}, needed by {who}") }
    }

    for word in Set.of(file.claims) {
      if holders.get(word) is some(holder) {
        contested.push("{word}, claimed by {holder} and {who}")
      } else {
        holders[word] = who
      }
    }

    labels.extend(file.labels)
  }

  if unresolved.is_empty() and contested.is_empty() { return ["compatible"] }

  var lines: List<Text> = ["incompatible"]
  if not unresolved.is_empty() { lines += ["Unresolved references"] + unresolved }
  if not contested.is_empty() { lines += ["Contested pin groups"] + contested }
  lines
}

fn check_pages(boards: Map<Slot, File>, overlays: Map<Slot, File>, stack: [Slot]) {
  cells = cells_on("/matrix")
  expect cells.size == boards.size * overlays.size
  for board, board_file in boards {
    for overlay, overlay_file in overlays {
      expected = expected_for([(board, board_file), (overlay, overlay_file)])
      expect cells.get("{board}/{overlay}") == expected
      expect shown_on("/pairings/{board}/{overlay}") == expected
    }

    stacked = stack.filter_map(slot => (slot, copy try overlays.get(slot)))
    if stacked.is_empty() { continue }

    query = stacked.map(((slot, _)) => "&overlay={slot}").join("")
    expect shown_on("/stack?board={board}{query}") == expected_for([(board, board_file)] + stacked)
  }
}

test "after each step, every verdict is the model's" (first: [File; 3], steps: Steps, stack: Stack)
    with scenarios {
  set_time_limit(120s)
  opening: List<Step> = [
    :upload(Place { is_board: true, slot: :a }, first[0]),
    :upload(Place { is_board: false, slot: :a }, first[1]),
    :upload(Place { is_board: false, slot: :b }, first[2]),
  ]

  with_server(() => {
    ann = sign_up("ann")
    var boards = Map<Slot, File>(), overlays = Map<Slot, File>()
    for step in opening + steps {
      match step {
        :upload(place, file) => {
          expect upload_file(ann, file.written_as(place)).status() == 303
          edit files = if place.is_board { boards } else { overlays }
          files[place.slot] = file
        }
        :upload_broken(place, file) => {
          expect upload_file(ann, "{file.written_as(place)}oops").status() == 422
        }
        :remove(place) => {
          edit files = if place.is_board { boards } else { overlays }
          status = if files.swap_remove(place.slot) is none { 404 } else { 303 }
          expect ann.post("/{place.kind()}s/{place.slot}/remove", "", :form).status() == status
        }
      }

      check_pages(boards, overlays, stack)
    }
  })
}
