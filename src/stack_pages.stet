// The page that gives the verdict on one pairing.
import markup
import server/http { Anyone, Request, Response }
import server/verbs { Verbs }
import ./compatibility
import ./layout
import ./links
import ./state { database, State }
import ./verdict_view

pub fn add_routes(edit router: http.Router<Text>) {
  router.read("GET /pairings/:board/:overlay", pairing)
}

fn pairing(_: Anyone, request: Request, board: Str, overlay: Str) -> Response {
  content: Html = database.read(request, state => report(state, board, [overlay]))
  layout.respond("{overlay} on {board}", content)
}

// Fails with 404 if the board or one of the overlays isn't in the catalog.
fn report(state: State, board: Str, overlays: [Text]) -> Html {
  var names: List<Text> = [board], layers = List<compatibility.Layer>()
  layers.push(state.entry(:board, board).description)
  for overlay in overlays {
    names.push(overlay)
    layers.push(state.entry(:overlay, overlay).description)
  }

  verdict = compatibility.judge(layers)
  word = verdict_view.word(verdict)
  items = overlays.map<Html>(name => "<li>{links.named(:overlay, name)}</li>")
  """
    <p class="verdict {word}">{word}</p>
    {verdict_view.reasons(verdict, names)}
    <p>Checked on the board {links.named(:board, board)}, with:</p>
    <ol>{items}</ol>
    """
}
