// The site's addresses. A page only writes one itself if it never varies, as with /matrix.
import markup
import ./description { Kind }
import ./plan_question { PlanQuestion }

pub fn entry(kind: Kind, name: Str) -> Href { "/{kind.plural}/{name}" }

pub fn file(kind: Kind, name: Str) -> Href { "/{kind.plural}/{name}/file" }

pub fn removal(kind: Kind, name: Str) -> Href { "/{kind.plural}/{name}/remove" }

// The page of the list of boards or overlays that starts from this name.
pub fn list(kind: Kind, from: Str) -> Href { "/{kind.plural}?from={from}" }

// The page of what declares a label that starts from this entry.
pub fn declarers(label: Str, kind: Kind, from: Str) -> Href {
  "/labels/{label}?kind={kind.name}&from={from}"
}

pub fn pairing(board: Str, overlay: Str) -> Href { "/pairings/{board}/{overlay}" }

pub fn stack(board: Str, overlays: [Text]) -> Href {
  with_fields("/stack?board={board}", "overlay", overlays)
}

// The plan for a stack's overlays, just as they are in it.
pub fn plan_for_stack(board: Str, overlays: [Text]) -> Href {
  with_fields("/plan?board={board}", "overlay", overlays)
}

// One overlay's plan on each board.
pub fn plans_for_overlay(name: Str) -> Href { "/plan?overlay={name}" }

pub fn plan(question: PlanQuestion) -> Href {
  with_overlays_of("/plan?board={question.board}", question)
}

// The same, with one more overlay left out.
pub fn plan_without(question: PlanQuestion, overlay: Str) -> Href {
  with_fields(plan(question), "without", [overlay])
}

// The page of each board's plan that starts from this name.
pub fn plans(question: PlanQuestion, from: Str) -> Href {
  with_overlays_of("/plan?from={from}", question)
}

fn with_overlays_of(start: Href, question: PlanQuestion) -> Href {
  with_fields(with_fields(start, "overlay", question.chosen), "without", question.left_out)
}

// Adds a field to an address's query for each name.
fn with_fields(start: Href, field: Str, names: [Text]) -> Href {
  fields = names.map(name => "&{field}={name.percent_encode()}").join("")
  Href.on_this_site("{start}{fields}") else panic("it starts on this site")
}

// The page of the matrix that starts from these names.
pub fn matrix(board: Str, overlay: Str) -> Href { "/matrix?board={board}&overlay={overlay}" }

// The page of a keeper's list of accounts that follows this cursor.
pub fn accounts(after: Str) -> Href { "/keeper?after={after}" }

// Where a keeper's form about an account is sent, from that page of the list.
pub fn account_form(id: Str, action: Str, after: Str) -> Href {
  "/keeper/{id}/{action}?after={after}"
}

// An entry's name, as a link to its page.
pub fn named(kind: Kind, name: Str) -> Html { "<a href='{entry(kind, name)}'>{name}</a>" }

// A label, as a link to the list of what declares it.
pub fn label(name: Str) -> Html { "<a href='/labels/{name}'>{name}</a>" }
