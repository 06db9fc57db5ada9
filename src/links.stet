// The site's addresses.
import markup
import ./description { Kind }

pub fn entry(kind: Kind, name: Str) -> Href { "/{kind.plural}/{name}" }

pub fn file(kind: Kind, name: Str) -> Href { "/{kind.plural}/{name}/file" }

// An entry's name, as a link to its page.
pub fn named(kind: Kind, name: Str) -> Html { "<a href='{entry(kind, name)}'>{name}</a>" }
