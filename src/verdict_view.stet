// Puts a verdict into words, in the same way for every page that shows one.
import markup
import ./compatibility { Verdict }
import ./links

pub fn word(verdict: Verdict) -> Str {
  claim (result == "compatible") == (verdict.unresolved == [] and verdict.contested == [])

  if verdict.is_compatible() { "compatible" } else { "incompatible" }
}

// Lists all of a verdict's reasons. `names` are the names of the layers that were judged.
pub fn reasons(verdict: Verdict, names: [Text], links_labels: Bool = true) -> Html {
  unresolved = verdict.unresolved.map<Html>(reason => {
    label: Html = if links_labels { links.label(reason.label) } else { "{reason.label}" }
    "<li><code>{label}</code>, needed by {layer(names, reason.position)}</li>"
  })

  contested = verdict.contested.map<Html>(reason => {
    claimants = "{layer(names, reason.holder)} and {layer(names, reason.position)}"
    "<li><code>{reason.pin_group}</code>, claimed by {claimants}</li>"
  })

  groups = [group("Unresolved references", unresolved), group("Contested pin groups", contested)]
  "<div class='reasons'>{Html.join(groups)}</div>"
}

fn group(heading: Str, items: [Html]) -> Html {
  if items.is_empty() { "" } else { "<b>{heading}</b><ul>{items}</ul>" }
}

// An overlay can be in a stack twice, so it's numbered if there are others.
fn layer(names: [Text], position: Size) -> Text {
  if position == 0 { return "the board {names[0]}" }
  if names.size == 2 { names[position] } else { "{names[position]} (overlay {position})" }
}
