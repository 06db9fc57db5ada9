// What a plan is, for the planner to be proved against. None of this runs. Its limits are written
// out, so that they don't come from the code that it judges.
import ./compatibility { Verdict }
import ./lineup { Overlay }
import ./plan_question { PlanQuestion }
import ./state { State }

// A compatible stack from the catalog, with every chosen overlay and up to three others, each once,
// and none that's left out.
pub spec fn is_plan(state: State, question: PlanQuestion, stack: [Overlay]) -> Bool {
  state.stored(:board, question.board) is some(entry)
    and are_stored(state, stack)
    and stack.all_distinct(overlay => overlay.name)
    and (every name in question.chosen {
      any overlay in stack { overlay.name == name }
    })
    and has_none_of(stack, question.left_out)
    and stack.size <= min(question.chosen.size + 3, 32)
    and compatibility.works([entry.description] + stack.map(overlay => overlay.layer))
}

pub spec fn has_none_of(overlays: [Overlay], names: [Text]) -> Bool {
  every overlay in overlays { not names.has(overlay.name) }
}

pub spec fn are_stored(state: State, overlays: [Overlay]) -> Bool {
  every overlay in overlays {
    overlay.name == overlay.name.lower_ascii()
      and state.stored(:overlay, overlay.name) is some(entry)
      and identical(entry.description, overlay.layer)
  }
}

// So /stack, whose verdict is proved to be this one, calls a plan compatible.
pub proof fn a_plan_is_compatible(
  state: State,
  question: PlanQuestion,
  stack: [Overlay],
  verdict: Verdict,
) {
  require is_plan(state, question, stack)
  require state.gives_verdict([question.board] + stack.map(overlay => overlay.name), verdict)
  claim verdict.is_compatible()
}

// Every plan has at least this many helpers.
pub spec fn needs_helpers(state: State, question: PlanQuestion, count: Int) -> Bool {
  every stack: List<Overlay> {
    if is_plan(state, question, stack) { stack.size >= question.chosen.size + count }
  }
}

// A small catalog has up to this many overlays, and any boards.
pub const small_catalog_size = 30

// Each of its overlays has up to this many labels, claims and references in all.
pub const small_overlay_size = 4

pub spec fn is_small_catalog(state: State) -> Bool {
  state.overlays().size <= small_catalog_size and every (_, entry) in state.overlays() {
    layer = entry.description
    layer.labels.size + layer.pin_groups.size + layer.references.size <= small_overlay_size
  }
}
