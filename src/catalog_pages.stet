// The pages for browsing the catalog.
import markup
import server/http { Anyone, Response }
import server/verbs { Verbs }
import ./layout
import ./state { database }

pub fn add_routes(edit router: http.Router<Text>) { router.read("GET /", home) }

fn home(_: Anyone) -> Response {
  state = database.state()
  boards = state.count(:board).with_noun("board", "boards")
  overlays = state.count(:overlay).with_noun("overlay", "overlays")
  content: Html = """
    <p>Find out which overlays work with which boards, before you solder anything.</p>
    <p>The catalog has {boards} and {overlays}.</p>
    """

  layout.respond("Overlay catalog", content)
}
