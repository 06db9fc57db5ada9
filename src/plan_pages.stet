// The pages that plan a stack for a visitor.
import error
import markup
import server/http { Anyone, Request, Response }
import server/verbs { Verbs }
import ./compatibility { max_overlays }
import ./description { Name }
import ./layout
import ./lineup { Overlay }
import ./links
import ./plan_definition { is_choice, is_small_catalog }
import ./planner { Answer }
import ./stack_form { filled_in }
import ./stack_pages
import ./state { database, State }

const page_size = 25
const max_left_out = 32

pub fn add_routes(edit router: http.Router<Text>) { router.read("GET /plan", show) }

// Without a board, the page lists the boards, starting with the name `from`.
data PlanForm is http.Query {
  board: Text = "",
  overlay: List<Text> = [],
  without: List<Text> = [],
  from: Text = "",
}

fn show(_: Anyone, request: Request, form: PlanForm) -> Response {
  // The harm: an overlay that was typed is missing from the plan.
  claim before outcome_of(_, its_board, its_chosen, _, _) {
    its_board == form.board.trim().lower_ascii()
      and (every name in filled_in(form.overlay) { its_chosen.has(name) })
      and every name in its_chosen { filled_in(form.overlay).has(name) }
  }

  // Or the wrong ones are left out. They come from this request alone.
  claim before outcome_of(_, _, _, its_left_out, _) {
    (every name in filled_in(form.without) { its_left_out.has(name) })
      and every name in its_left_out { filled_in(form.without).has(name) }
  }

  if stack_form.refusal_of_fields(request, ["board", "overlay", "without"]) is some(refusal) {
    return refusal
  }

  board = stack_form.as_name(form.board)
  chosen = different_names_in(form.overlay)
  stack_form.check_count(chosen)
  left_out = different_names_in(form.without)
  if left_out.size > max_left_out {
    fail error.bad_request("A plan can leave out at most {max_left_out} overlays.")
  }

  (status, content) = database.read(request, state => {
    (status, outcome) = outcome_of(state, board, chosen, left_out, form.from)
    (status, Html.join([outcome, form_of(state, board, chosen, left_out)]))
  })

  layout.respond("Plan a stack", content, status)
}

// In the order first typed.
fn different_names_in(fields: [Text]) -> List<Text> {
  claim if result.size <= 32 { is_choice(result) }

  Set.of(stack_form.names_in(fields)).keys()
}

// Returns a status, and what to show above the form. A mistyped name gets no answer.
fn outcome_of(
  state: State,
  board: Str,
  chosen: [Text],
  left_out: [Text],
  from: Str,
) -> (u16, Html) {
  proved require is_choice(chosen) and is_choice(left_out)

  // A board's row and its own page put the same answer into words: the planner's, at its usual
  // limit.
  claim before answer_in_full(_, its_board, its_chosen, its_left_out, answer) {
    its_board == board
      and its_chosen == chosen
      and its_left_out == left_out
      and is_the_answer(state, board, chosen, left_out, answer)
  }

  claim before row(its_board, its_chosen, its_left_out, answer) {
    its_chosen == chosen
      and its_left_out == left_out
      and is_the_answer(state, its_board, chosen, left_out, answer)
  }

  // So in a small catalog, neither ever says "gave up".
  claim before answer_in_full(_, _, _, _, answer) {
    answer is not :gave_up or not is_small_catalog(state)
  }

  claim before row(_, _, _, answer) { answer is not :gave_up or not is_small_catalog(state) }

  if stack_form.unknown_name(state, board, chosen + left_out) is some(notice) {
    return (404, notice)
  }

  if chosen.is_empty() { return (200, "<p>Choose the overlays that you want.</p>") }

  answer = if board.is_empty() {
    board_list(state, chosen, left_out, from)
  } else {
    answer_in_full(state, board, chosen, left_out, planner.plan(state, board, chosen, left_out))
  }

  (200, Html.join([note_on_left_out(chosen, left_out), answer]))
}

spec fn is_the_answer(
  state: State,
  board: Str,
  chosen: [Text],
  left_out: [Text],
  answer: Answer,
) -> Bool {
  is_choice(chosen)
    and is_choice(left_out)
    and planner.plan(state, board, chosen, left_out) returns given
    and identical(given, answer)
}

fn note_on_left_out(chosen: [Text], left_out: [Text]) -> Html {
  if left_out.is_empty() { return "" }

  names = with_commas(left_out.map(name => links.named(:overlay, name)))
  var note: Html = "<p>Left out: {names}</p>"

  // The usual reasons for "no plan" wouldn't explain this one.
  for name in left_out {
    if chosen.has(name) {
      note.add("<p>“{name}” is both chosen and left out. Clear one of its two fields.</p>")
    }
  }

  note
}

fn form_of(state: State, board: Str, chosen: [Text], left_out: [Text]) -> Html {
  """
    <form action="/plan">
    <label>Board, or blank for all of them <input name="board" list="boards" value="{board}"></label>
    {stack_form.overlay_fields(chosen)}
    {left_out_fields(left_out)}
    <button>Plan</button>
    </form>
    <p>The overlays can be in any order. Clear an overlay's field to take it out.
    Clear the field of one that's left out to let it back in.</p>
    {stack_form.datalists(state)}
    """
}

fn left_out_fields(left_out: [Text]) -> List<Html> {
  var values = copy left_out
  if left_out.size < max_left_out { values.push("") }
  values.map<Html>(value => """
    <label>Leave out <input name="without" list="overlays" value="{value}"></label>
    """)
}

fn answer_in_full(
  state: State,
  board: Str,
  chosen: [Text],
  left_out: [Text],
  answer: Answer,
) -> Html {
  match answer {
    :plan(stack) => plan_of(board, chosen, left_out, stack)
    :no_plan => """
      <p class="answer">no plan</p>
      <p>A plan allows three helpers at most, and {max_overlays} overlays in all.</p>
      <p>By themselves, your overlays are:</p>
      {report_on_chosen(state, board, chosen)}
      """
    :gave_up => """
      <p class="answer">gave up</p>
      <p>The search was too large, so there may or may not be a plan.
      Try naming some helpers yourself, though that doesn't always work, and can make the search
      larger. A label's page lists the overlays that declare it.</p>
      <p>By themselves, your overlays are:</p>
      {report_on_chosen(state, board, chosen)}
      """
  }
}

// What /stack says of the chosen overlays, once they're in order as far as they go.
fn report_on_chosen(state: State, board: Str, chosen: [Text]) -> Html {
  names = names_of(planner.line_up(state, board, chosen).in_order())
  stack_pages.report(state, board, names, offers_plan: false)
}

fn plan_of(board: Str, chosen: [Text], left_out: [Text], stack: [Overlay]) -> Html {
  var items = List<Html>()
  for at, overlay in stack {
    var item = links.named(:overlay, overlay.name)
    if not chosen.has(overlay.name) {
      labels = labels_used(overlay, stack[at + 1..]).map(label => links.label(label))
      item.add(" (added, for {with_commas(labels)})")
      if left_out.size < max_left_out {
        again = links.plan(board, chosen, left_out + [overlay.name])
        item.add(" <a class='leave-out' href='{again}'>Leave out</a>")
      }
    }

    items.push("<li>{item}</li>")
  }

  """
    <p>On the board {links.named(:board, board)}, use these in this order:</p>
    <ol class="plan">{items}</ol>
    <p><a href='{links.stack(board, names_of(stack))}'>Check this stack</a></p>
    """
}

// A helper's labels that the overlays after it refer to.
fn labels_used(helper: Overlay, later: [Overlay]) -> List<Name> {
  helper.layer.labels.keys().filter(label => later.any(it => it.layer.references.has(label)))
}

fn board_list(state: State, chosen: [Text], left_out: [Text], from: Str) -> Html {
  proved require is_choice(chosen) and is_choice(left_out)

  boards = state.listing(:board, from, page_size)
  if boards.names.is_empty() { return "<p>There are no boards here.</p>" }

  // Each board gets the whole limit on steps, as it does on its own page.
  rows = boards.names.map(
    board => row(board, chosen, left_out, planner.plan(state, board, chosen, left_out))
  )
  var content: Html = """
    <table class="plans">
    <thead><tr><th>Board</th><th colspan="2">Plan</th></tr></thead>
    <tbody>{rows}</tbody>
    </table>
    """

  if boards.next is some(next) {
    content.add("<p><a rel='next' href='{links.plans(next, chosen, left_out)}'>More boards</a></p>")
  }

  content
}

fn row(board: Str, chosen: [Text], left_out: [Text], answer: Answer) -> Html {
  words: Html = match answer {
    :plan(stack) => with_commas(stack.map<Html>(overlay => {
      mark = if chosen.has(overlay.name) { "" } else { " (added)" }
      "{links.named(:overlay, overlay.name)}{mark}"
    }))
    :no_plan => "no plan"
    :gave_up => "gave up"
  }

  """
    <tr><th scope='row'>{links.named(:board, board)}</th><td>{words}</td>
    <td><a href='{links.plan(board, chosen, left_out)}'>Details</a></td></tr>
    """
}

fn names_of(stack: [Overlay]) -> List<Text> { stack.map(overlay => overlay.name) }

fn with_commas(items: [Html]) -> Html {
  var joined: Html = ""
  for at, item in items {
    if at > 0 { joined.add(", ") }
    joined.add(item)
  }

  joined
}
