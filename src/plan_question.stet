// What a visitor asks of /plan.
import error
import ./compatibility { max_overlays }
import ./stack_form

// `is_choice` describes both of a question's lists, so they have the same limit as a stack.
const max_left_out = max_overlays

// Some different names, in lower case, and no more than a stack can have. The planner's proofs rest
// on this 32, so raising either limit fails the claim on PlanQuestion.
pub spec fn is_choice(names: [Text]) -> Bool {
  names.size <= 32
    and names.all_distinct(name => name)
    and every name in names { name == name.lower_ascii() }
}

// The names are in the order first typed, and may not be in the catalog.
pub type PlanQuestion {
  pub readonly board: Text,  // blank for every board
  pub readonly chosen: List<Text>,
  pub readonly left_out: List<Text>,
}
  claim is_choice(@chosen) and is_choice(@left_out)

// Reads the fields as they were typed. Fails with 400 if either list has too many different names.
pub fn PlanQuestion.new(board: Str, chosen: [Text], left_out: [Text]) -> PlanQuestion {
  different_chosen = different_names_in(chosen)
  stack_form.check_count(different_chosen)
  different_left_out = different_names_in(left_out)
  if different_left_out.size > max_left_out {
    fail error.bad_request("A plan can leave out at most {max_left_out} overlays.")
  }

  PlanQuestion {
    board: stack_form.as_name(board),
    chosen: different_chosen,
    left_out: different_left_out,
  }
}

fn different_names_in(fields: [Text]) -> List<Text> {
  claim result.all_distinct(name => name) and every name in result { name == name.lower_ascii() }

  Set.of(stack_form.names_in(fields)).keys()
}

// The same question, about this board.
pub fn PlanQuestion.on(self, board: Str) -> PlanQuestion {
  claim result.board == board and result.chosen == @chosen and result.left_out == @left_out

  PlanQuestion { board, chosen: @chosen, left_out: @left_out }
}

pub fn PlanQuestion.can_leave_out_more(self) -> Bool { @left_out.size < max_left_out }
