// The pages that plan a stack for a visitor.
import markup
import server/http { Anyone, Request, Response }
import server/verbs { Verbs }
import ./compatibility { max_overlays }
import ./description { Name }
import ./layout
import ./lineup { Overlay }
import ./links
import ./plan_definition { is_small_catalog }
import ./plan_question { PlanQuestion }
import ./planner { Answer }
import ./stack_form { filled_in }
import ./stack_report { report }
import ./state { database, State }

const page_size = 25

pub fn add_routes(edit router: http.Router<Text>) { router.read("GET /plan", show) }

// Without a board, the page lists the boards, starting with the name `from`.
data PlanForm is http.Query {
  board: Text = "",
  overlay: List<Text> = [],
  without: List<Text> = [],
  from: Text = "",
}

fn show(_: Anyone, request: Request, form: PlanForm) -> Response {
  // The harm: an overlay that was typed is missing from the plan.
  claim before outcome_of(_, asked, _) {
    asked.board == form.board.trim().lower_ascii()
      and (every name in filled_in(form.overlay) { asked.chosen.has(name) })
      and every name in asked.chosen { filled_in(form.overlay).has(name) }
  }

  // Or the wrong ones are left out. They come from this request alone.
  claim before outcome_of(_, asked, _) {
    (every name in filled_in(form.without) { asked.left_out.has(name) })
      and every name in asked.left_out { filled_in(form.without).has(name) }
  }

  if stack_form.refusal_of_fields(request, ["board", "overlay", "without"]) is some(refusal) {
    return refusal
  }

  question = PlanQuestion(form.board, chosen: form.overlay, left_out: form.without)
  (status, content) = database.read(request, state => {
    (status, outcome) = outcome_of(state, question, form.from)
    (status, Html.join([outcome, form_of(state, question)]))
  })

  layout.respond("Plan a stack", content, status)
}

// Returns a status, and what to show above the form. A mistyped name gets no answer.
fn outcome_of(state: State, question: PlanQuestion, from: Str) -> (u16, Html) {
  // A board's row and its own page put the same answer into words: the planner's, at its usual
  // limit.
  claim before answer_in_full(_, asked, answer) {
    asked == question and is_the_answer(state, asked, answer)
  }

  claim before row(asked, answer) {
    asked.chosen == question.chosen
      and asked.left_out == question.left_out
      and is_the_answer(state, asked, answer)
  }

  // So in a small catalog, neither ever says "gave up".
  claim before answer_in_full(_, _, answer) {
    answer is not :gave_up or not is_small_catalog(state)
  }

  claim before row(_, answer) { answer is not :gave_up or not is_small_catalog(state) }

  overlays = question.chosen + question.left_out
  if stack_form.unknown_name(state, question.board, overlays) is some(notice) {
    return (404, notice)
  }

  if question.chosen.is_empty() { return (200, "<p>Choose the overlays that you want.</p>") }

  answer = if question.board.is_empty() {
    board_list(state, question, from)
  } else {
    answer_in_full(state, question, planner.plan(state, question))
  }

  (200, Html.join([note_on_left_out(question), answer]))
}

spec fn is_the_answer(state: State, question: PlanQuestion, answer: Answer) -> Bool {
  planner.plan(state, question) returns given and identical(given, answer)
}

fn note_on_left_out(question: PlanQuestion) -> Html {
  if question.left_out.is_empty() { return "" }

  names = with_commas(question.left_out.map(name => links.named(:overlay, name)))
  var note: Html = "<p>Left out: {names}</p>"

  // The usual reasons for "no plan" wouldn't explain this one.
  for name in question.left_out {
    if question.chosen.has(name) {
      note.add("<p>“{name}” is both chosen and left out. Clear one of its two fields.</p>")
    }
  }

  note
}

fn form_of(state: State, question: PlanQuestion) -> Html {
  board = question.board
  """
    <form action="/plan">
    <label>Board, or blank for all of them <input name="board" list="boards" value="{board}"></label>
    {stack_form.overlay_fields(question.chosen)}
    {left_out_fields(question)}
    <button>Plan</button>
    </form>
    <p>The overlays can be in any order. Clear an overlay's field to take it out.
    Clear the field of one that's left out to let it back in.</p>
    {stack_form.datalists(state)}
    """
}

fn left_out_fields(question: PlanQuestion) -> List<Html> {
  var values = copy question.left_out
  if question.can_leave_out_more() { values.push("") }
  values.map<Html>(value => """
    <label>Leave out <input name="without" list="overlays" value="{value}"></label>
    """)
}

fn answer_in_full(state: State, question: PlanQuestion, answer: Answer) -> Html {
  match answer {
    :plan(stack) => plan_of(question, stack)
    :no_plan => """
      <p class="answer">no plan</p>
      <p>A plan allows three helpers at most, and {max_overlays} overlays in all.</p>
      <p>By themselves, your overlays are:</p>
      {report_on_chosen(state, question)}
      """
    :gave_up => """
      <p class="answer">gave up</p>
      <p>The search was too large, so there may or may not be a plan.
      Try naming some helpers yourself, though that doesn't always work, and can make the search
      larger. A label's page lists the overlays that declare it.</p>
      <p>By themselves, your overlays are:</p>
      {report_on_chosen(state, question)}
      """
  }
}

// What /stack says of the chosen overlays, once they're in order as far as they go.
fn report_on_chosen(state: State, question: PlanQuestion) -> Html {
  names = names_of(planner.line_up(state, question).in_order())
  report(state, question.board, names).html
}

fn plan_of(question: PlanQuestion, stack: [Overlay]) -> Html {
  var items = List<Html>()
  for at, overlay in stack {
    var item = links.named(:overlay, overlay.name)
    if not question.chosen.has(overlay.name) {
      labels = labels_used(overlay, stack[at + 1..]).map(label => links.label(label))
      item.add(" (added, for {with_commas(labels)})")
      if question.can_leave_out_more() {
        again = links.plan_without(question, overlay.name)
        item.add(" <a class='leave-out' href='{again}'>Leave out</a>")
      }
    }

    items.push("<li>{item}</li>")
  }

  """
    <p>On the board {links.named(:board, question.board)}, use these in this order:</p>
    <ol class="plan">{items}</ol>
    <p><a href='{links.stack(question.board, names_of(stack))}'>Check this stack</a></p>
    """
}

// A helper's labels that the overlays after it refer to.
fn labels_used(helper: Overlay, later: [Overlay]) -> List<Name> {
  helper.layer.labels.keys().filter(label => later.any(it => it.layer.references.has(label)))
}

fn board_list(state: State, question: PlanQuestion, from: Str) -> Html {
  boards = state.listing(:board, from, page_size)
  if boards.names.is_empty() { return "<p>There are no boards here.</p>" }

  // Each board gets the whole limit on steps, as it does on its own page.
  rows = boards.names.map(board => {
    asked = question.on(board)
    row(asked, planner.plan(state, asked))
  })

  var content: Html = """
    <table class="plans">
    <thead><tr><th>Board</th><th colspan="2">Plan</th></tr></thead>
    <tbody>{rows}</tbody>
    </table>
    """

  if boards.next is some(next) {
    content.add("<p><a rel='next' href='{links.plans(question, next)}'>More boards</a></p>")
  }

  content
}

fn row(question: PlanQuestion, answer: Answer) -> Html {
  words: Html = match answer {
    :plan(stack) => with_commas(stack.map<Html>(overlay => {
      mark = if question.chosen.has(overlay.name) { "" } else { " (added)" }
      "{links.named(:overlay, overlay.name)}{mark}"
    }))
    :no_plan => "no plan"
    :gave_up => "gave up"
  }

  """
    <tr><th scope='row'>{links.named(:board, question.board)}</th><td>{words}</td>
    <td><a href='{links.plan(question)}'>Details</a></td></tr>
    """
}

fn names_of(stack: [Overlay]) -> List<Text> { stack.map(overlay => overlay.name) }

fn with_commas(items: [Html]) -> Html {
  var joined: Html = ""
  for at, item in items {
    if at > 0 { joined.add(", ") }
    joined.add(item)
  }

  joined
}
