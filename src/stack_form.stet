// The parts of a form that names a board and some overlays, and how what's typed in them is read.
import error
import markup
import url
import server/http { Request, Response }
import ./compatibility { max_overlays }
import ./description { Kind }
import ./layout
import ./state { State }

const max_suggestions = 1_000

// Refuses an address with a field that looks meant to name a board or an overlay, but isn't one of
// the page's own. The library would ignore it, and the page would answer a different question.
pub fn refusal_of_fields(request: Request, own_fields: [Str]) -> Response? {
  fields = url.parse_query(try request.target().cut('?').1)
  stray = try fields.first_where(field => {
    lower = field.name.lower_ascii()
    ["board", "overlay", "without"].any(word => lower.contains(word))
      and not own_fields.has(field.name)
  })

  content: Html = """
    <p>This address has a field “{stray.name}”, which this page doesn't take. The link may have been
    mistyped or damaged. Correct that field or take it out, and try again.</p>
    """

  layout.respond("The address was refused", content, 400)
}

pub fn as_name(typed: Str) -> Text { typed.trim().lower_ascii() }

// The names in the fields that aren't blank, in their order.
pub spec fn filled_in(fields: [Text]) -> List<Text> {
  fields.map(typed => typed.trim().lower_ascii()).filter(name => not name.is_empty())
}

pub fn names_in(fields: [Text]) -> List<Text> {
  claim result == filled_in(fields)

  fields.map(typed => as_name(typed)).filter(name => not name.is_empty())
}

pub fn check_count(overlays: [Text]) {
  if overlays.size > max_overlays {
    fail error.bad_request("A stack can have at most {max_overlays} overlays.")
  }
}

// Says which is the first name that isn't in the catalog, if there is one. The board may be blank.
pub fn unknown_name(state: State, board: Str, overlays: [Text]) -> Html? {
  if not board.is_empty() and not state.has(:board, board) { return no_such(:board, board) }
  no_such(:overlay, try overlays.first_where(name => not state.has(:overlay, name)))
}

fn no_such(kind: Kind, name: Str) -> Html { "<p>The catalog has no {kind.name} “{name}”.</p>" }

// There are a few blank fields for adding overlays, so the form needs no script.
pub fn overlay_fields(overlays: [Text]) -> List<Html> {
  var fields = List<Html>()
  for at in 0..min(overlays.size + 3, max_overlays) {
    value = if at < overlays.size { overlays[at][..] } else { "" }
    fields.push("""
      <label>Overlay {at + 1} <input name="overlay" list="overlays" value="{value}"></label>
      """)
  }

  fields
}

// The names that the fields suggest.
pub fn datalists(state: State) -> Html {
  """
    <datalist id="boards">{suggestions(state, :board)}</datalist>
    <datalist id="overlays">{suggestions(state, :overlay)}</datalist>
    """
}

fn suggestions(state: State, kind: Kind) -> List<Html> {
  state.listing(kind, "", max_suggestions).names.map<Html>(name => "<option>{name}</option>")
}
