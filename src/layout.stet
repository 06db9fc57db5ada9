// The frame that every page shares, and the page for a failure.
import error
import markup
import server/http { Request, Response }
import server/page

const style: Html = embed "style.html"

pub fn respond(title: Str, content: Html, status: u16 = 200) -> Response {
  html: Html = """
    <!doctype html>
    <html lang="en">
    <meta charset="utf-8">
    <meta name="viewport" content="width=device-width, initial-scale=1">
    <title>{title}</title>
    {style}
    <header><nav>
    <a href="/">Overlay catalog</a>
    <a href="/boards">Boards</a>
    <a href="/overlays">Overlays</a>
    <a href="/matrix">Matrix</a>
    <a href="/stack">Check a stack</a>
    <a href="/plan">Plan a stack</a>
    <a href="/contribute">Contribute</a>
    </nav></header>
    <main>
    <h1>{title}</h1>
    {content}
    </main>
    </html>
    """

  // Any upload can change a verdict, so a browser has to ask again each time.
  page.html(status, html).header("cache-control", "no-cache")
}

pub fn error_page(_: Request, failure: error.Error) -> Response {
  title = if failure.status == 404 { "Not found" } else { "That didn't work" }
  respond(title, explanation(failure), failure.status)
}

// The server library gives some of its refusals only a code, which means little to a visitor.
fn explanation(failure: error.Error) -> Html {
  match (failure.status, failure.client_code()) {
    (409, "taken") => "<p>Another contributor has signed up with that name.</p>"
    (401, "bad_password") => "<p>Wrong name or password. <a href='/contribute'>Try again</a>.</p>"
    (401, _) => "<p>You need to <a href='/contribute'>log in</a> first.</p>"
    else => "<p>{failure.public_message()}</p>"
  }
}
