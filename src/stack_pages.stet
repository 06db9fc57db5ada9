// The pages that give the verdict on one pairing, and on a stack that a visitor puts together.
import markup
import server/http { Anyone, Request, Response }
import server/verbs { Verbs }
import ./compatibility
import ./layout
import ./links
import ./stack_form { filled_in }
import ./state { database, State }
import ./verdict_view

pub fn add_routes(edit router: http.Router<Text>) {
  router.read("GET /pairings/:board/:overlay", pairing)
  router.read("GET /stack", stack)
}

fn pairing(_: Anyone, request: Request, board: Str, overlay: Str) -> Response {
  claim before report(_, its_board, its_overlays, _) {
    its_board == board.lower_ascii() and its_overlays == [overlay.lower_ascii()]
  }

  pairing_page(request, board.lower_ascii(), overlay.lower_ascii())
}

fn pairing_page(request: Request, board: Str, overlay: Str) -> Response {
  outcome = database.read(request, state => report(state, board, [overlay]))
  content: Html = """
    {outcome}
    <p><a href="/stack?board={board}&amp;overlay={overlay}">Stack more overlays on it</a></p>
    """

  layout.respond("{overlay} on {board}", content)
}

data StackForm is http.Query { board: Text = "", overlay: List<Text> = [] }

fn stack(_: Anyone, request: Request, form: StackForm) -> Response {
  // The harm: an overlay is left out or moved, and a stack that can't work is shown as compatible.
  claim before report(_, its_board, its_overlays, _) {
    its_board == form.board.trim().lower_ascii() and its_overlays == filled_in(form.overlay)
  }

  if stack_form.refusal_of_fields(request, ["board", "overlay"]) is some(refusal) { return refusal }

  board = stack_form.as_name(form.board)
  overlays = stack_form.names_in(form.overlay)
  stack_form.check_count(overlays)

  (status, content) = database.read(request, state => {
    (status, outcome) = stack_outcome(state, board, overlays)
    (status, Html.join([outcome, form_of(state, board, overlays)]))
  })

  layout.respond("Check a stack", content, status)
}

// Returns a status, and what to show above the form. A mistyped name gets no verdict.
fn stack_outcome(state: State, board: Str, overlays: [Text]) -> (u16, Html) {
  if board.is_empty() {
    return (200, "<p>Choose a board, and the overlays to put on it.</p>")
  }

  if stack_form.unknown_name(state, board, overlays) is some(notice) { return (404, notice) }
  if overlays.is_empty() { return (200, "<p>Choose the overlays to put on it.</p>") }
  (200, report(state, board, overlays))
}

fn form_of(state: State, board: Str, overlays: [Text]) -> Html {
  """
    <form action="/stack">
    <label>Board <input name="board" list="boards" value="{board}" required></label>
    {stack_form.overlay_fields(overlays)}
    <button>Check</button>
    </form>
    <p>Overlay 1 is applied first. Clear a field to take its overlay out.</p>
    {stack_form.datalists(state)}
    """
}

// Fails with 404 if the board or one of the overlays isn't in the catalog.
pub fn report(state: State, board: Str, overlays: [Text], offers_plan: Bool = true) -> Html {
  claim before verdict_view.word(verdict) { state.gives_verdict([board] + overlays, verdict) }
  claim before verdict_view.reasons(verdict, names, _) {
    names == [board] + overlays and state.gives_verdict(names, verdict)
  }

  claim if succeeds { verdict_view.word called and verdict_view.reasons called }

  var names: List<Text> = [board], layers = List<compatibility.Layer>()
  layers.push(state.entry(:board, board).description)
  for overlay in overlays {
    names.push(overlay)
    layers.push(state.entry(:overlay, overlay).description)
  }

  verdict = compatibility.judge(layers)
  word = verdict_view.word(verdict)
  items = overlays.map<Html>(name => "<li>{links.named(:overlay, name)}</li>")
  var content: Html = """
    <p class="verdict {word}">{word}</p>
    {verdict_view.reasons(verdict, names)}
    <p>Checked on the board {links.named(:board, board)}, with:</p>
    <ol>{items}</ol>
    """

  if offers_plan and not verdict.is_compatible() {
    content.add(
      "<p><a href='{links.plan_for_stack(board, overlays)}'>Look for a plan that works</a></p>"
    )
  }

  content
}
