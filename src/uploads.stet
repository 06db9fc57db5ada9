// Takes a contributor's file into the catalog.
import error
import markup
import multipart
import server/attachments
import server/http { Response, SignedIn }
import server/rules
import server/saved_state
import server/verbs { Verbs }
import ./file_format { lines_of, statements_on }
import ./layout
import ./links
import ./parser
import ./state { database, not_approved, State }

const max_file_bytes = 256 << 10
const max_form_overhead = 16 << 10

pub fn add_routes(edit router: http.Router<Text>) {
  router.with(http.Options { max_body: max_file_bytes + max_form_overhead }, group => {
    group.write("POST /upload", upload)
  })
}

// Someone who may upload. Anyone else is refused before their file is parsed or written to disk.
// `State.save` asks again, since approval can be withdrawn meanwhile.
check Uploader { caller: SignedIn<Text> }

Uploader is verbs.Caller<Text> {
  checks = ["approved"]
  fn admit(take by: SignedIn<Text>, _: (), edit _tx: verbs.NoDatabase) -> Uploader {
    if database.state().is_waiting(by.id, by.role) { fail not_approved() }
    Uploader { caller: by }
  }
}

fn upload(uploader: Uploader, form: multipart.Form) -> Response {
  // `accept` stores the file by `create_many`, and an upload has no other way to change anything.
  claim never uses saved_state.Store except [
    attachments.create_many,
    saved_state.Database.upload_folder,
  ]

  // What's accepted is the file that was sent, and only a refusal is sent without accepting it.
  claim before accept(_, content) {
    form.file("file") is some(chosen) and content == chosen.content
  }

  claim if succeeds and result.status != 422 { accept returned _ }

  sent = form.file("file") else fail error.bad_request("Choose a file to upload.")
  if sent.content.size > max_file_bytes { fail error.new(413, "A file can be 256 KiB at most.") }

  accept(uploader.caller, sent.content) catch parser.Invalid(invalid) { refusal_page(invalid) }
}

fn accept(caller: SignedIn<Text>, content: [u8]) -> Response {
  // Nothing is stored but this very file, and not until it has been parsed.
  claim before attachments.create_many(_, _, _, files, _, _) {
    files.size == 1 and files[0] == content and parser.parse(files[0]) returned _
  }

  // Its entry has the kind, the name and the description that are written in it.
  claim before State.save(_, _, saved, _) { saved.is_said_by(statements_on(lines_of(content))) }

  // It's only accepted once that has been saved.
  claim if succeeds { attachments.create_many returned _ }

  parsed = parser.parse(content)
  attachments.create_many(
    rules.caller(caller),
    caller.id,
    database.upload_folder(),
    [content],
    database,
    (state, tx, files) => {
      claim before State.save(_, _, _, file) { identical(file, files[0]) }
      claim if succeeds { State.save returned _ }

      state.save(tx, parsed, files[0])
    },
  )

  http.redirect(links.entry(parsed.kind, parsed.name))
}

fn refusal_page(invalid: parser.Invalid) -> Response {
  content: Html = """
    <p>Line {invalid.line}: {invalid.problem.explanation()}</p>
    <p>Nothing was saved. Fix the file, and upload it again.</p>
    {upload_form()}
    """

  layout.respond("The file was refused", content, 422)
}

const example = """
  overlay rtc-hat   # or: board NAME
  title Real-time clock
  label rtc         # labels that it declares
  claim gpio4       # pin groups that it claims
  ref i2c1 gpio     # labels that it needs
  """

pub fn upload_form() -> Html {
  """
    <h2>Upload a board or an overlay</h2>
    <form method="post" action="/upload" enctype="multipart/form-data">
    <label>File <input type="file" name="file" required></label>
    <button>Upload</button>
    </form>
    <p>A file is plain text, like this. Only its first line is required, and you can repeat
    <code>label</code>, <code>claim</code> and <code>ref</code>. If you already have a file with
    the same first line, this one replaces it.</p>
    <pre>{example}</pre>
    <p>Pin groups match by name alone: <code>gpio4</code> and <code>gpio_4</code> are different
    groups. So spell yours as the board and the other overlays do.</p>
    """
}
