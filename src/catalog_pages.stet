// The pages for browsing the catalog.
import markup
import time
import server/attachments
import server/http { Anyone, Request, Response }
import server/verbs { Verbs }
import ./description { Kind }
import ./layout
import ./links
import ./state { database, State }

const list_page_size = 200

pub fn add_routes(edit router: http.Router<Text>) {
  router.read("GET /", home)
  router.read("GET /boards", (_: Anyone, start: Start) => list(:board, start))
  router.read("GET /overlays", (_: Anyone, start: Start) => list(:overlay, start))
  router.read("GET /boards/:name", (_: Anyone, name: Str) => show(:board, name))
  router.read("GET /overlays/:name", (_: Anyone, name: Str) => show(:overlay, name))
  router.read("GET /labels/:name", show_label)
  router.stream("GET /boards/:name/file", download_board)
  router.stream("GET /overlays/:name/file", download_overlay)
}

fn home(_: Anyone) -> Response {
  state = database.state()
  boards = state.count(:board).with_noun("board", "boards")
  overlays = state.count(:overlay).with_noun("overlay", "overlays")
  content: Html = """
    <p>Find out which overlays work with which boards, before you solder anything.</p>
    <p>The catalog has <a href="/boards">{boards}</a> and <a href="/overlays">{overlays}</a>.</p>
    <p>See each overlay against each board in <a href="/matrix">the matrix</a>, or
    <a href="/stack">check a stack</a> of several overlays on one board.</p>
    """

  layout.respond("Overlay catalog", content)
}

data Start is http.Query { from: Text = "" }

fn list(kind: Kind, start: Start) -> Response {
  state = database.state()
  listing = state.listing(kind, start.from, list_page_size)
  if listing.names.is_empty() {
    return layout.respond(kind.heading, "<p>There are none here.</p>")
  }

  var content = titled_list(state, kind, listing.names)
  if listing.next is some(next) {
    content.add("<p><a rel='next' href='{links.list(kind, next)}'>More {kind.plural}</a></p>")
  }

  layout.respond(kind.heading, content)
}

fn titled_list(state: State, kind: Kind, names: [Text]) -> Html {
  items = names.map(name => list_item(kind, name, state.entry(kind, name).description.title))
  "<ul>{items}</ul>"
}

fn list_item(kind: Kind, name: Str, title: Str) -> Html {
  "<li>{links.named(kind, name)} {title}</li>"
}

// Where a page of a label's list starts.
data LabelStart is http.Query { kind: Kind = :board, from: Text = "" }

fn show_label(_: Anyone, name: Str, start: LabelStart) -> Response {
  label = name.lower_ascii()
  title = "The label {label}"
  state = database.state()
  if Kind.all.all(kind => state.count_declaring(kind, label) == 0) {
    return layout.respond(title, "<p>Nothing declares this label.</p>")
  }

  page = label_page(state, label, start)
  if page.sections.is_empty() {
    return layout.respond(title, "<p>There are no more here.</p>")
  }

  var content: Html = ""
  for (kind, names) in page.sections {
    content.add("<h2>{kind.heading} that declare it</h2>{titled_list(state, kind, names)}")
  }

  if page.next is some(LabelStart { kind, from }) {
    content.add("<p><a rel='next' href='{links.declarers(label, kind, from)}'>More</a></p>")
  }

  layout.respond(title, content)
}

// The names on one page of a label's list, under each kind that has any.
type LabelPage { sections: List<(Kind, List<Text>)>, next: LabelStart? }

// Boards come first, and overlays get the room that's left.
fn label_page(state: State, label: Str, start: LabelStart) -> LabelPage {
  var sections = List<(Kind, List<Text>)>(), room = list_page_size
  for kind in Kind.all[Int(start.kind)..] {
    from = if kind == start.kind { start.from[..] } else { "" }
    listing = state.listing_by_label(kind, label, from, room)
    room -= listing.names.size
    if not listing.names.is_empty() { sections.push((kind, listing.names)) }
    if listing.next is some(name) {
      return LabelPage { sections, next: LabelStart { kind, from: name } }
    }
  }

  LabelPage { sections, next: none }
}

fn show(kind: Kind, typed: Str) -> Response {
  name = typed.lower_ascii()
  entry = database.state().entry(kind, name)
  description = entry.description
  contributor = database.members().get(entry.owner) else panic("accounts are never removed")
  in_matrix = match kind {
    :board => links.matrix(name, "")
    :overlay => links.matrix("", name)
  }

  plans: Html = match kind {
    :board => ""
    :overlay => "<p><a href='{links.plans_for_overlay(name)}'>See its plans on all boards</a></p>"
  }

  content: Html = """
    <p class="title">{description.title}</p>
    <p>Uploaded by {contributor.name} on {time.format(entry.uploaded).first_bytes(10)}.
    <a href="{links.file(kind, name)}">Download the file</a>, or
    <a href="{in_matrix}">see what it works with</a>.</p>{plans}
    <h2>Labels that it declares</h2>
    {name_list(description.labels.map(label => links.label(label)))}
    <h2>Pin groups that it claims</h2>
    {name_list(description.pin_groups.map<Html>(group => "{group}"))}
    <h2>Labels that it refers to</h2>
    {name_list(description.references.map(label => links.label(label)))}
    """

  layout.respond("The {kind.name} {name}", content)
}

fn name_list(names: [Html]) -> Html {
  if names.is_empty() { return "<p>None.</p>" }

  items = names.map<Html>(name => "<li><code>{name}</code></li>")
  "<ul class='names'>{items}</ul>"
}

fn download_board(_: Anyone, edit out: http.Stream, name: Str, request: Request) {
  download(:board, name, request, edit out)
}

fn download_overlay(_: Anyone, edit out: http.Stream, name: Str, request: Request) {
  download(:overlay, name, request, edit out)
}

fn download(kind: Kind, typed: Str, request: Request, edit out: http.Stream) {
  name = typed.lower_ascii()
  media_type = "text/plain; charset=utf-8"
  loop {
    file = database.state().entry(kind, name).file
    attachments.send(
      request,
      database.upload_folder(),
      file,
      media_type,
      "{name}.txt",
      edit out,
    ) catch failure {
      // A file is deleted when its entry is replaced or removed, which can happen before it's
      // opened here. If nothing has been sent yet, start again from what the catalog has now.
      if out.status() == 0 and database.state().entry(kind, name).file != file { continue }
      fail failure
    }

    return
  }
}
