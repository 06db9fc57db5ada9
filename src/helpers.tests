// What the tests of the whole server share. They run it on a simulated network, disk and clock.
import multipart
import shlex
import server/scenarios {
  Reply, TestClient, anonymous, as_user, kill, program_is_running, start_command,
}
import ./main

pub fn with_server(scene: fn()) { scenarios.run(main.main, scene) }

// A new site, whose keeper is kim.
pub fn with_keeper(scene: fn()) {
  scenarios.run(main.main, settings: ["KEEPER_NAME=kim", "KEEPER_PASSWORD=kim password"], scene)
}

// Starts the site with these settings, each "NAME=value", and leaves it stopped. Returns why it
// refused to start, if it did.
pub fn refusal_at_start(settings: [Text]) -> Text? {
  if program_is_running() { kill() }
  quoted = settings.map(setting => {
    (name, value) = setting.cut('=')
    "{name}={shlex.quote(value else panic("a setting has a value"))}"
  })

  site = start_command(quoted.join(" "))
  exit_code = site.wait_for_exit(10s) else {
    expect site.stdout().starts_with("ready")
    site.signal(:term)
    expect site.wait_for_exit(1m) is not none
    return none
  }

  expect exit_code == 2
  site.stderr()
}

pub fn keeper_settings(name: Str, password: Str, reset: Str = "") -> List<Text> {
  ["KEEPER_RESET={reset}", "KEEPER_NAME={name}", "KEEPER_PASSWORD={password}"]
}

// Overlays that need each other, and boards that they fit more or less well.
pub const relay_catalog: List<Text> = [
  "board carrier\nlabel i2c1 mux0",
  "board pi\nlabel i2c1",
  "board pico\nlabel i2c0",
  "overlay expander\nref mux0\nlabel xgpio",
  "overlay fan\nclaim gpio4",
  "overlay mux-a\nref i2c1\nlabel mux0\nclaim gpio4",
  "overlay mux-b\nref i2c1\nlabel mux0\nclaim gpio5",
  "overlay relay\nref xgpio",
  "overlay rtc\nref i2c1\nclaim gpio4",
]

// The overlay `want` needs the labels p, q and r, and `count` overlays declare each, from p001,
// q001 and r001 on. `more` gives any other lines of the one with that name.
pub fn crowd(count: Size, more: fn(Str) -> Text) -> List<Text> {
  var files: List<Text> = ["overlay want\nref p q r"]
  for letter in ["p", "q", "r"] {
    for number in 1..=count {
      name = "{letter}{number.zero_pad(3)}"
      files.push("overlay {name}\nlabel {letter}\n{more(name)}")
    }
  }

  files
}

pub const clock_catalog: List<Text> = [
  "board pi\ntitle Pi 4\nlabel i2c1",
  "overlay rtc\ntitle Clock <v2>\nref i2c1\nlabel time",
]

// What the forms to sign up and to log in send.
pub fn credentials(name: Str, password: Str) -> Text {
  "name={name.percent_encode()}&password={password.percent_encode()}"
}

pub fn try_sign_up(name: Str, password: Str) -> Reply {
  anonymous().post("/join", credentials(name, password), :form)
}

pub fn sign_up(name: Str) -> TestClient {
  as_user(name).with_login(try_sign_up(name, "{name} password"))
}

pub fn try_log_in(name: Str, password: Str) -> Reply {
  anonymous().post("/login", credentials(name, password), :form)
}

pub fn log_in(name: Str) -> TestClient {
  as_user(name).with_login(try_log_in(name, "{name} password"))
}

// Sends a file as a browser's upload form does.
pub fn upload_file(client: TestClient, content: [u8], field: Str = "file") -> Reply {
  form = multipart.encode([:file(field, "part.txt", "text/plain", content)]) catch _ {
    panic("the form can't be encoded")
  }

  client.with_header("content-type", form.content_type)
    .call_with_bytes("POST", "/upload", form.body)
}

pub fn publish(client: TestClient, files: [Text]) {
  for file in files { expect upload_file(client, file).status() == 303 }
}

// Each row of a keeper's page, as "name, number of files, standing".
pub fn accounts_on(keeper: TestClient, path: Str = "/keeper") -> List<Text> {
  reply = keeper.get(path)
  expect reply.status() == 200
  reply.body.split_text("<th scope='row'>")[1..].map(row => {
    row.split_text("<td>")[..3].map(cell => "{cell.cut('<').0}").join(", ")
  })
}

// The address of the form for this action, in an account's row of a keeper's page.
pub fn form_for(keeper: TestClient, name: Str, action: Str, path: Str = "/keeper") -> Text {
  row = between(keeper.get(path).body, "<th scope='row'>{name}</th>", "</tr>")
  addresses = row.split_text(`action="`)[1..].map(rest => "{rest.cut('"').0}")
  addresses.first_where(it => it.contains("/{action}?")) else panic("the row has no such form")
}

pub fn press(keeper: TestClient, name: Str, action: Str) {
  expect keeper.post(form_for(keeper, name, action), "", :form).status() == 303
}

pub fn set_password(keeper: TestClient, name: Str, password: Str) -> Reply {
  keeper.post(form_for(keeper, name, "password"), "password={password.percent_encode()}", :form)
}

// The verdict that a pairing's or a stack's page shows, and then each line of its reasons.
pub fn shown_on(path: Str) -> List<Text> {
  reply = anonymous().get(path)
  expect reply.status() == 200
  verdict = between(between(reply.body, `<p class="verdict `, "/p>"), ">", "<")
  [verdict] + reasons_in(reply.body)
}

// What a plan's page says: its overlays in order, "no plan" or "gave up".
pub fn plan_on(path: Str) -> Text {
  reply = anonymous().get(path)
  expect reply.status() == 200
  if reply.body.contains(`<p class="answer">`) { return between(reply.body, `"answer">`, "<") }

  items = between(reply.body, `<ol class="plan">`, "</ol>").split_text("<li>")[1..]
  items.map(item => without_tags(item).replace(" Leave out", "")).join(", ")
}

// The line above a plan's answer that says what's left out.
pub fn left_out_on(path: Str) -> Text? {
  rest = try anonymous().get(path).body.cut_text("Left out:").1
  "Left out:{without_tags(rest.cut_text("</p>").0)}"
}

// Each row of a page of boards' plans, as "board: plan". It checks that the page which a row links
// to gives the same answer.
pub fn plans_on(path: Str) -> List<Text> {
  reply = anonymous().get(path)
  expect reply.status() == 200
  reply.body.split_text("<th scope='row'>")[1..].map(row => {
    (board, answer) = (between(row, ">", "<"), without_tags(between(row, "<td>", "</td>")))
    own_page = "/plan?{between(row, "href='/plan?", "'").replace("&amp;", "&")}"
    expect own_page.starts_with("/plan?board={board}&")

    expect without_labels(plan_on(own_page)) == answer
    "{board}: {answer}"
  })
}

// Turns each "(added, for a, b)" into "(added)".
fn without_labels(plan: Str) -> Text {
  plan.split_text(", for ").map(part => "{part.cut(')').1 else part}").join(")")
}

// What `shown_on` gives, for each cell on a page of the matrix, under "board/overlay".
pub type Cells = Map<Text, List<Text>>

// A cell is named by the headings of its column and its row, as a visitor reads it.
pub fn cells_on(path: Str) -> Cells {
  reply = anonymous().get(path)
  expect reply.status() == 200
  boards = reply.body.split_text("<th scope='col'>")[1..].map(it => between(it, ">", "<"))
  var cells = Cells()
  for row in reply.body.split_text("<th scope='row'>")[1..] {
    for column, cell in row.split_text("<td class=")[1..] {
      pairing = "{boards[column]}/{between(row, ">", "<")}"
      expect between(cell, "/pairings/", "'") == pairing

      verdict = between(between(cell, "<a ", "/a>"), ">", "<")
      reasons: List<Text> = if cell.contains("<details>") { reasons_in(cell) } else { [] }
      cells[pairing] = [verdict] + reasons
    }
  }

  cells
}

// The addresses of the boards and overlays that a label's page lists.
pub fn declarers_on(path: Str) -> List<Text> {
  reply = anonymous().get(path)
  expect reply.status() == 200
  reply.body.split_text("<li><a href='")[1..].map(item => "{item.cut('\'').0}")
}

// Where the link with this caption leads, if the page has one.
pub fn link_on(path: Str, caption: Str) -> Text? {
  (before, after) = anonymous().get(path).body.cut_text(">{caption}</a>")
  _ = try after
  quoted = try before.split_text("href=").last()
  quoted.trim_chars(ascii_set(`'"`)).replace("&amp;", "&")
}

// Follows the matrix's links, and returns the cells on each page.
pub fn matrix_pages() -> List<Cells> {
  var pages = List<Cells>(), top: Text? = "/matrix"
  while copy top is some(first) {
    var next: Text? = first
    while copy next is some(path) {
      pages.push(cells_on(path))
      next = link_on(path, "More overlays")
    }

    top = link_on(first, "More boards")
  }

  pages
}

fn reasons_in(html: Str) -> List<Text> {
  reasons = between(html, "<div class='reasons'>", "</div>")
  lines = reasons.replace("</b>", "\n").replace("</li>", "\n").lines()
  lines.map(line => without_tags(line)).filter(line => not line.is_empty())
}

pub fn between(text: Str, start: Str, end: Str) -> Text {
  rest = text.cut_text(start).1 else panic("the page lacks something")
  rest.cut_text(end).0
}

fn without_tags(html: Str) -> Text {
  html.split('<').map(piece => "{piece.cut('>').1 else piece}").join("")
}
