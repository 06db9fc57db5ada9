// The site's addresses.
import markup
import ./description { Kind }

pub fn entry(kind: Kind, name: Str) -> Href { "/{kind.plural}/{name}" }

pub fn file(kind: Kind, name: Str) -> Href { "/{kind.plural}/{name}/file" }

pub fn pairing(board: Str, overlay: Str) -> Href { "/pairings/{board}/{overlay}" }

pub fn stack(board: Str, overlays: [Text]) -> Href {
  with_fields("/stack?board={board}", "overlay", overlays)
}

pub fn plan(board: Str, overlays: [Text], left_out: [Text] = []) -> Href {
  with_fields(with_fields("/plan?board={board}", "overlay", overlays), "without", left_out)
}

// The page of each board's plan that starts from this name.
pub fn plans(from: Str, overlays: [Text], left_out: [Text]) -> Href {
  with_fields(with_fields("/plan?from={from}", "overlay", overlays), "without", left_out)
}

// Adds a field to an address's query for each name.
fn with_fields(start: Href, field: Str, names: [Text]) -> Href {
  fields = names.map(name => "&{field}={name.percent_encode()}").join("")
  Href.on_this_site("{start}{fields}") else panic("it starts on this site")
}

// The page of the matrix that starts from these names.
pub fn matrix(board: Str, overlay: Str) -> Href { "/matrix?board={board}&overlay={overlay}" }

// The page of a keeper's list of accounts that follows this cursor.
pub fn accounts(after: Str) -> Href { "/keeper?after={after}" }

// An entry's name, as a link to its page.
pub fn named(kind: Kind, name: Str) -> Html { "<a href='{entry(kind, name)}'>{name}</a>" }

// A label, as a link to the list of what declares it.
pub fn label(name: Str) -> Html { "<a href='/labels/{name}'>{name}</a>" }
