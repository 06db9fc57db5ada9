// The matrix of every board against every overlay. A large one is shown a page at a time.
import markup
import server/cached
import server/http { Anyone, Request, Response }
import server/verbs { Verbs }
import ./compatibility { Layer, Verdict }
import ./description { Kind }
import ./layout
import ./links
import ./matrix { Row }
import ./state { database, Entry, Listing, State }
import ./verdict_view

const max_columns = 25
const max_rows = 100
const max_reasons = 20_000

pub fn add_routes(edit router: http.Router<Text>) { router.read("GET /matrix", show) }

// The names that the page's columns and rows start from.
data Corner is http.Query { board: Text = "", overlay: Text = "" }

fn show(_: Anyone, request: Request, corner: Corner) -> Response {
  // Everything on the page comes from this one version of the catalog.
  state = database.state()
  boards = state.listing(:board, corner.board, max_columns)
  overlays = state.listing(:overlay, corner.overlay, max_rows)
  if boards.names.is_empty() or overlays.names.is_empty() {
    return layout.respond("Compatibility matrix", "<p>There are no pairings here.</p>")
  }

  rows = cached_rows(request, entries(state, :board, boards), entries(state, :overlay, overlays))
  grid = request.compute(() => table_of(boards.names, overlays.names, rows))
  next_overlay = overlays.names.get(rows.size) else overlays.next
  content: Html = """
    <p>Each cell is one overlay, alone on one board. Open a failed one to see why.</p>
    {page_links(corner, boards.next, next_overlay)}
    {grid}
    """

  layout.respond("Compatibility matrix", content)
}

fn entries(state: State, kind: Kind, listing: Listing) -> List<Entry> {
  listing.names.map(name => state.entry(kind, name))
}

// The rows are cached under the hashes of the files that they're worked out from. So a change to
// any of those files asks a new question, and there's never an old answer to clear away.
fn cached_rows(request: Request, boards: [Entry], overlays: [Entry]) -> List<Row> {
  cached.any_answer("matrix", 24h, (hashes(boards), hashes(overlays)), () => {
    request.compute(() => matrix.judge_rows(layers(boards), layers(overlays), max_reasons))
  })
}

fn hashes(of_entries: [Entry]) -> List<Text> { of_entries.map(entry => entry.file.sha256) }

fn layers(of_entries: [Entry]) -> List<Layer> { of_entries.map(entry => entry.description) }

fn table_of(boards: [Text], overlays: [Text], rows: [Row]) -> Html {
  headings = boards.map<Html>(board => "<th scope='col'>{links.named(:board, board)}</th>")
  var body = List<Html>()
  for at, row in rows {
    overlay = overlays[at]
    cells = List.filled_by(row.size, column => cell(boards[column], overlay, row[column]))
    body.push("<tr><th scope='row'>{links.named(:overlay, overlay)}</th>{cells}</tr>\n")
  }

  "<table><thead><tr><td></td>{headings}</tr></thead><tbody>{body}</tbody></table>"
}

fn cell(board: Str, overlay: Str, verdict: Verdict) -> Html {
  word = verdict_view.word(verdict)
  link: Html = "<a href='{links.pairing(board, overlay)}'>{word}</a>"
  if verdict.is_compatible() { return "<td class='{word}'>{link}</td>" }

  reasons = verdict_view.reasons(verdict, [board, overlay])
  "<td class='{word}'>{link}<details><summary>Why</summary>{reasons}</details></td>"
}

fn page_links(corner: Corner, next_board: Text?, next_overlay: Text?) -> Html {
  var found = List<Html>()
  if corner != Corner {} { found.push("<a href='/matrix'>Back to the start</a>") }
  if next_board is some(board) {
    found.push("<a href='{links.matrix(board, corner.overlay)}'>More boards</a>")
  }

  if next_overlay is some(overlay) {
    found.push("<a href='{links.matrix(corner.board, overlay)}'>More overlays</a>")
  }

  "<nav class='pages'>{found}</nav>"
}
