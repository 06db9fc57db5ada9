// The matrix of every board against every overlay. A large one is shown a page at a time.
import markup
import server/cached
import server/http { Anyone, Request, Response }
import server/verbs { Verbs }
import ./compatibility { Layer, Verdict }
import ./description { Kind }
import ./layout
import ./links
import ./matrix { Row }
import ./state { database, Entry, Listing, State }
import ./verdict_view

const max_columns = 25
const max_rows = 100
const max_reasons = 20_000

pub fn add_routes(edit router: http.Router<Text>) { router.read("GET /matrix", show) }

// The names that the page's columns and rows start from.
data Corner is http.Query { board: Text = "", overlay: Text = "" }

fn show(_: Anyone, request: Request, corner: Corner) -> Response {
  // Everything on the page comes from this one version of the catalog.
  page_of(request, database.state(), corner)
}

fn page_of(request: Request, state: State, corner: Corner) -> Response {
  // Unless the cache gives a wrong answer, each cell has the verdict on the pairing that it names.
  claim before cell(board, overlay, verdict) {
    state.gives_verdict([board, overlay], verdict)
      or any cached_rows(_, boards, overlays) returned rows {
        not are_rows_for(rows, boards, overlays)
      }
  }

  boards = state.listing(:board, corner.board, max_columns)
  overlays = state.listing(:overlay, corner.overlay, max_rows)
  if boards.names.is_empty() or overlays.names.is_empty() {
    return layout.respond("Compatibility matrix", "<p>There are no pairings here.</p>")
  }

  board_entries = entries(state, :board, boards)
  overlay_entries = entries(state, :overlay, overlays)
  rows = cached_rows(request, board_entries, overlay_entries)
  prove if are_rows_for(rows, board_entries, overlay_entries) {
    every at, row in rows {
      every column, verdict in row {
        state.gives_verdict([boards.names[column], overlays.names[at]], verdict)
      }
    }
  } by {
    // The proof is much slower without this step.
    prove every at, overlay in overlay_entries {
      every column, board in board_entries {
        state.has_stack(
          [boards.names[column], overlays.names[at]],
          [board.description, overlay.description],
        )
      }
    }
  }

  grid = request.compute(() => table_of(boards.names, overlays.names, rows))
  next_overlay = overlays.names.get(rows.size) else overlays.next
  content: Html = """
    <p>Each cell is one overlay, alone on one board. Open a failed one to see why.</p>
    {page_links(corner, boards.next, next_overlay)}
    {grid}
    """

  layout.respond("Compatibility matrix", content)
}

fn entries(state: State, kind: Kind, listing: Listing) -> List<Entry> {
  claim if succeeds {
    result.size == listing.names.size
      and every at, name in listing.names { identical(state.stored(kind, name), some(result[at])) }
  }

  listing.names.map(name => state.entry(kind, name))
}

// The rows are cached under the hashes of the files that they're worked out from. So a change to
// any of those files asks a new question, and there's never an old answer to clear away.
fn cached_rows(request: Request, boards: [Entry], overlays: [Entry]) -> List<Row> {
  claim before cached.any_answer<Question>(_, _, question, _) {
    question == question_for(boards, overlays)
  }

  claim if succeeds {
    any cached.any_answer<Question, List<Row>>(_, _, _, _) returned rows { rows == result }
  }

  cached.any_answer("matrix", 24h, question_for(boards, overlays), () => {
    claim if succeeds { are_rows_for(result, boards, overlays) }

    request.compute(() => matrix.judge_rows(layers(boards), layers(overlays), max_reasons))
  })
}

type Question = (List<Text>, List<Text>)

fn question_for(boards: [Entry], overlays: [Entry]) -> Question {
  (hashes(boards), hashes(overlays))
}

// There's a row for each of the first few overlays, with its verdict on each board.
spec fn are_rows_for(rows: [Row], boards: [Entry], overlays: [Entry]) -> Bool {
  opaque
  min(1, overlays.size) <= rows.size <= overlays.size and every at, row in rows {
    row.size == boards.size and every column, verdict in row {
      compatibility.is_verdict_on([boards[column].description, overlays[at].description], verdict)
    }
  }
}

// This is so unless two different files have the same SHA-256.
spec fn same_hash_same_description(now: [Entry], then: [Entry]) -> Bool {
  every entry in now {
    every other in then {
      entry.file.sha256 != other.file.sha256 or identical(entry.description, other.description)
    }
  }
}

// The question leaves out nothing that its answer depends on, so a cached answer is never stale.
pub proof fn an_old_answer_is_still_right(
  rows: [Row],
  boards: [Entry],
  overlays: [Entry],
  old_boards: [Entry],
  old_overlays: [Entry],
) {
  require same_hash_same_description(boards + overlays, old_boards + old_overlays)
  require question_for(boards, overlays) == question_for(old_boards, old_overlays)
  require are_rows_for(rows, old_boards, old_overlays)
  claim are_rows_for(rows, boards, overlays)
}

fn hashes(of_entries: [Entry]) -> List<Text> { of_entries.map(entry => entry.file.sha256) }

fn layers(of_entries: [Entry]) -> List<Layer> { of_entries.map(entry => entry.description) }

fn table_of(boards: [Text], overlays: [Text], rows: [Row]) -> Html {
  headings = boards.map<Html>(board => "<th scope='col'>{links.named(:board, board)}</th>")
  var body = List<Html>()
  for at, row in rows {
    overlay = overlays[at]
    cells = List.filled_by(row.size, column => cell(boards[column], overlay, row[column]))
    body.push("<tr><th scope='row'>{links.named(:overlay, overlay)}</th>{cells}</tr>\n")
  }

  "<table><thead><tr><td></td>{headings}</tr></thead><tbody>{body}</tbody></table>"
}

fn cell(board: Str, overlay: Str, verdict: Verdict) -> Html {
  claim before verdict_view.word(shown) { shown == verdict }
  claim before verdict_view.reasons(shown, names, _) {
    shown == verdict and names == [board, overlay]
  }

  claim verdict_view.word called
  claim if not verdict.is_compatible() { verdict_view.reasons called }

  word = verdict_view.word(verdict)
  link: Html = "<a href='{links.pairing(board, overlay)}'>{word}</a>"
  if verdict.is_compatible() { return "<td class='{word}'>{link}</td>" }

  reasons = verdict_view.reasons(verdict, [board, overlay], links_labels: false)
  "<td class='{word}'>{link}<details><summary>Why</summary>{reasons}</details></td>"
}

fn page_links(corner: Corner, next_board: Text?, next_overlay: Text?) -> Html {
  var found = List<Html>()
  if corner != Corner {} { found.push("<a href='/matrix'>Back to the start</a>") }
  if next_board is some(board) {
    found.push("<a href='{links.matrix(board, corner.overlay)}'>More boards</a>")
  }

  if next_overlay is some(overlay) {
    found.push("<a href='{links.matrix(corner.board, overlay)}'>More overlays</a>")
  }

  "<nav class='pages'>{found}</nav>"
}
