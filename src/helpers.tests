// What the tests of the whole server share. They run it on a simulated network, disk and clock.
import multipart
import server/scenarios { Reply, TestClient, anonymous, as_user }
import ./main

pub fn with_server(scene: fn()) { scenarios.run(main.main, scene) }

pub fn sign_up(name: Str) -> TestClient {
  as_user(name).with_login(anonymous().post("/join", "name={name}&password={name}+password", :form))
}

pub fn log_in(name: Str) -> TestClient {
  as_user(name)
    .with_login(anonymous().post("/login", "name={name}&password={name}+password", :form))
}

// Sends a file as a browser's upload form does.
pub fn upload_file(client: TestClient, content: [u8], field: Str = "file") -> Reply {
  form = multipart.encode([:file(field, "part.txt", "text/plain", content)]) catch _ {
    panic("the form can't be encoded")
  }

  client.with_header("content-type", form.content_type)
    .call_with_bytes("POST", "/upload", form.body)
}

pub fn publish(client: TestClient, files: [Text]) {
  for file in files { expect upload_file(client, file).status() == 303 }
}

// The verdict that a pairing's or a stack's page shows, and then each line of its reasons.
pub fn shown_on(path: Str) -> List<Text> {
  reply = anonymous().get(path)
  expect reply.status() == 200
  verdict = between(between(reply.body, `<p class="verdict `, "/p>"), ">", "<")
  [verdict] + reasons_in(reply.body)
}

// The same for each cell on a page of the matrix, under "board/overlay".
pub fn cells_on(path: Str) -> Map<Text, List<Text>> {
  reply = anonymous().get(path)
  expect reply.status() == 200
  var cells = Map<Text, List<Text>>()
  for cell in reply.body.split_text("<td class=")[1..] {
    verdict = between(between(cell, "<a ", "/a>"), ">", "<")
    reasons: List<Text> = if cell.contains("<details>") { reasons_in(cell) } else { [] }
    cells[between(cell, "/pairings/", "'")] = [verdict] + reasons
  }

  cells
}

fn reasons_in(html: Str) -> List<Text> {
  reasons = between(html, "<div class='reasons'>", "</div>")
  lines = reasons.replace("</b>", "\n").replace("</li>", "\n").lines()
  lines.map(line => without_tags(line)).filter(line => not line.is_empty())
}

pub fn between(text: Str, start: Str, end: Str) -> Text {
  rest = text.cut_text(start).1 else panic("the page lacks something")
  rest.cut_text(end).0
}

fn without_tags(html: Str) -> Text {
  html.split('<').map(piece => "{piece.cut('>').1 else piece}").join("")
}
