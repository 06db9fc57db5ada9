// The pages that give the verdict on one pairing, and on a stack that a visitor puts together.
import error
import markup
import server/http { Anyone, Request, Response }
import server/verbs { Verbs }
import ./compatibility { max_overlays }
import ./description { Kind }
import ./layout
import ./links
import ./state { database, State }
import ./verdict_view

const max_suggestions = 1_000

pub fn add_routes(edit router: http.Router<Text>) {
  router.read("GET /pairings/:board/:overlay", pairing)
  router.read("GET /stack", stack)
}

fn pairing(_: Anyone, request: Request, board: Str, overlay: Str) -> Response {
  claim before report(_, its_board, its_overlays) {
    its_board == board.lower_ascii() and its_overlays == [overlay.lower_ascii()]
  }

  pairing_page(request, board.lower_ascii(), overlay.lower_ascii())
}

fn pairing_page(request: Request, board: Str, overlay: Str) -> Response {
  outcome = database.read(request, state => report(state, board, [overlay]))
  content: Html = """
    {outcome}
    <p><a href="/stack?board={board}&amp;overlay={overlay}">Stack more overlays on it</a></p>
    """

  layout.respond("{overlay} on {board}", content)
}

data StackForm is http.Query { board: Text = "", overlay: List<Text> = [] }

fn stack(_: Anyone, request: Request, form: StackForm) -> Response {
  // The harm: an overlay is left out or moved, and a stack that can't work is shown as compatible.
  claim before report(_, its_board, its_overlays) {
    its_board == form.board.trim().lower_ascii() and its_overlays == filled_in(form.overlay)
  }

  board = as_name(form.board)
  overlays = form.overlay.map(typed => as_name(typed)).filter(name => not name.is_empty())
  prove overlays == filled_in(form.overlay)
  if overlays.size > max_overlays {
    fail error.bad_request("A stack can have at most {max_overlays} overlays.")
  }

  (status, content) = database.read(request, state => {
    (status, outcome) = stack_outcome(state, board, overlays)
    (status, Html.join([outcome, stack_form(state, board, overlays)]))
  })

  layout.respond("Check a stack", content, status)
}

// The names in the fields that aren't blank, in their order.
spec fn filled_in(fields: [Text]) -> List<Text> {
  fields.map(typed => typed.trim().lower_ascii()).filter(name => not name.is_empty())
}

fn as_name(typed: Str) -> Text { typed.trim().lower_ascii() }

// Returns a status, and what to show above the form. A mistyped name gets no verdict.
fn stack_outcome(state: State, board: Str, overlays: [Text]) -> (u16, Html) {
  if board.is_empty() {
    return (200, "<p>Choose a board, and the overlays to put on it.</p>")
  }

  if not state.has(:board, board) { return (404, no_such(:board, board)) }
  if overlays.first_where(name => not state.has(:overlay, name)) is some(unknown) {
    return (404, no_such(:overlay, unknown))
  }

  if overlays.is_empty() { return (200, "<p>Choose the overlays to put on it.</p>") }
  (200, report(state, board, overlays))
}

fn no_such(kind: Kind, name: Str) -> Html { "<p>The catalog has no {kind.name} “{name}”.</p>" }

fn stack_form(state: State, board: Str, overlays: [Text]) -> Html {
  // There are a few blank fields for adding overlays, so the form needs no script.
  var fields = List<Html>()
  for at in 0..min(overlays.size + 3, max_overlays) {
    value = if at < overlays.size { overlays[at][..] } else { "" }
    fields.push("""
      <label>Overlay {at + 1} <input name="overlay" list="overlays" value="{value}"></label>
      """)
  }

  """
    <form action="/stack">
    <label>Board <input name="board" list="boards" value="{board}" required></label>
    {fields}
    <button>Check</button>
    </form>
    <p>Overlay 1 is applied first. Clear a field to take its overlay out.</p>
    <datalist id="boards">{suggestions(state, :board)}</datalist>
    <datalist id="overlays">{suggestions(state, :overlay)}</datalist>
    """
}

fn suggestions(state: State, kind: Kind) -> List<Html> {
  state.listing(kind, "", max_suggestions).names.map<Html>(name => "<option>{name}</option>")
}

// Fails with 404 if the board or one of the overlays isn't in the catalog.
fn report(state: State, board: Str, overlays: [Text]) -> Html {
  claim before verdict_view.word(verdict) { state.gives_verdict([board] + overlays, verdict) }
  claim before verdict_view.reasons(verdict, names, _) {
    names == [board] + overlays and state.gives_verdict(names, verdict)
  }

  claim if succeeds { verdict_view.word called and verdict_view.reasons called }

  var names: List<Text> = [board], layers = List<compatibility.Layer>()
  layers.push(state.entry(:board, board).description)
  for overlay in overlays {
    names.push(overlay)
    layers.push(state.entry(:overlay, overlay).description)
  }

  verdict = compatibility.judge(layers)
  word = verdict_view.word(verdict)
  items = overlays.map<Html>(name => "<li>{links.named(:overlay, name)}</li>")
  """
    <p class="verdict {word}">{word}</p>
    {verdict_view.reasons(verdict, names)}
    <p>Checked on the board {links.named(:board, board)}, with:</p>
    <ol>{items}</ol>
    """
}
