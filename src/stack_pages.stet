// The pages that give the verdict on one pairing, and on a stack that a visitor puts together.
import markup
import server/http { Anyone, Request, Response }
import server/verbs { Verbs }
import ./layout
import ./links
import ./stack_form { filled_in }
import ./stack_report { report }
import ./state { database, State }

pub fn add_routes(edit router: http.Router<Text>) {
  router.read("GET /pairings/:board/:overlay", pairing)
  router.read("GET /stack", stack)
}

fn pairing(_: Anyone, request: Request, board: Str, overlay: Str) -> Response {
  claim before report(_, its_board, its_overlays) {
    its_board == board.lower_ascii() and its_overlays == [overlay.lower_ascii()]
  }

  pairing_page(request, board.lower_ascii(), overlay.lower_ascii())
}

fn pairing_page(request: Request, board: Str, overlay: Str) -> Response {
  outcome = database.read(request, state => report_with_offer(state, board, [overlay]))
  content: Html = """
    {outcome}
    <p><a href="{links.stack(board, [overlay])}">Stack more overlays on it</a></p>
    """

  layout.respond("{overlay} on {board}", content)
}

data StackForm is http.Query { board: Text = "", overlay: List<Text> = [] }

fn stack(_: Anyone, request: Request, form: StackForm) -> Response {
  // The harm: an overlay is left out or moved, and a stack that can't work is shown as compatible.
  claim before report(_, its_board, its_overlays) {
    its_board == form.board.trim().lower_ascii() and its_overlays == filled_in(form.overlay)
  }

  if stack_form.refusal_of_fields(request, ["board", "overlay"]) is some(refusal) { return refusal }

  board = stack_form.as_name(form.board)
  overlays = stack_form.names_in(form.overlay)
  stack_form.check_count(overlays)

  (status, content) = database.read(request, state => {
    (status, outcome) = stack_outcome(state, board, overlays)
    (status, Html.join([outcome, form_of(state, board, overlays)]))
  })

  layout.respond("Check a stack", content, status)
}

// Returns a status, and what to show above the form. A mistyped name gets no verdict.
fn stack_outcome(state: State, board: Str, overlays: [Text]) -> (u16, Html) {
  if board.is_empty() {
    return (200, "<p>Choose a board, and the overlays to put on it.</p>")
  }

  if stack_form.unknown_name(state, board, overlays) is some(notice) { return (404, notice) }
  if overlays.is_empty() { return (200, "<p>Choose the overlays to put on it.</p>") }
  (200, report_with_offer(state, board, overlays))
}

fn form_of(state: State, board: Str, overlays: [Text]) -> Html {
  """
    <form action="/stack">
    <label>Board <input name="board" list="boards" value="{board}" required></label>
    {stack_form.overlay_fields(overlays)}
    <button>Check</button>
    </form>
    <p>Overlay 1 is applied first. Clear a field to take its overlay out.</p>
    {stack_form.datalists(state)}
    """
}

fn report_with_offer(state: State, board: Str, overlays: [Text]) -> Html {
  var found = report(state, board, overlays)
  if not found.is_compatible {
    plan = links.plan_for_stack(board, overlays)
    found.html.add("<p><a href='{plan}'>Look for a plan that works</a></p>")
  }

  found.html
}
