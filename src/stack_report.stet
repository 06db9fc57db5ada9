// The verdict on a stack, as each page that gives one in full shows it.
import markup
import ./compatibility
import ./links
import ./state { State }
import ./verdict_view

pub data Report { html: Html, is_compatible: Bool }

// Fails with 404 if the board or one of the overlays isn't in the catalog.
pub fn report(state: State, board: Str, overlays: [Text]) -> Report {
  claim before verdict_view.word(verdict) { state.gives_verdict([board] + overlays, verdict) }
  claim before verdict_view.reasons(verdict, names, _) {
    names == [board] + overlays and state.gives_verdict(names, verdict)
  }

  claim if succeeds { verdict_view.word called and verdict_view.reasons called }

  var names: List<Text> = [board], layers = List<compatibility.Layer>()
  layers.push(state.entry(:board, board).description)
  for overlay in overlays {
    names.push(overlay)
    layers.push(state.entry(:overlay, overlay).description)
  }

  verdict = compatibility.judge(layers)
  word = verdict_view.word(verdict)
  items = overlays.map<Html>(name => "<li>{links.named(:overlay, name)}</li>")
  html: Html = """
    <p class="verdict {word}">{word}</p>
    {verdict_view.reasons(verdict, names)}
    <p>Checked on the board {links.named(:board, board)}, with:</p>
    <ol>{items}</ol>
    """

  Report { html, is_compatible: verdict.is_compatible() }
}
