// These tests break each rule in `State.rules` on purpose, which the routes never do.

import ./parser

// A catalog of these files, for the tests that need no server.
pub fn catalog_of(files: [Text]) -> State {
  var state = State {}
  tx = saved_state.fake_tx("ann", Moment.epoch())
  for file in files { state.save(tx, parser.parse(file), attachments.fake_file()) }
  state
}

// Whether the rules let `user_id` make this edit, in a catalog where Ann has the board "0".
// Kim is a keeper.
fn is_allowed(
  user_id: Str,
  has_keeper: Bool = false,
  approved: [Str] = ["ann"],
  make_edit: fn(edit State),
) -> Bool {
  var before = State { has_keeper }
  for id in approved { before.approved.put(id, ()) }
  put_board(edit before, "ann", 0)
  role = if user_id == "kim" { keeper_role } else { 0 }
  var after = copy before, tx = saved_state.fake_tx(user_id, Moment.epoch(), role)
  make_edit(edit after)
  saved_state.run_rules(before, after, edit tx)
  tx.broken_rule is none
}

fn put_board(edit state: State, owner: Str, number: Int, title: Str = "") {
  (description, file) = (Frozen.of(Description { title }), attachments.fake_file())
  entry = Entry { description, file, owner, uploaded: Moment.epoch() }
  state.entries.put(("board", "{number}"), entry)
}

test "a contributor changes only their own entries" {
  expect is_allowed("ann", state => put_board(edit state, "ann", 0, "New"))
  expect is_allowed("ann", state => state.entries.remove(("board", "0")))
  expect is_allowed("bo", state => put_board(edit state, "bo", 1))

  expect not is_allowed("bo", state => put_board(edit state, each("ann", "bo"), 0, "New"))
  expect not is_allowed("bo", state => state.entries.remove(("board", "0")))
  expect not is_allowed("bo", state => put_board(edit state, "ann", 1))
}

test "a contributor has at most 1,000 entries" {
  expect is_allowed("ann", state => for i in 1..1_000 { put_board(edit state, "ann", i) })
  expect not is_allowed("ann", state => for i in 1..1_001 { put_board(edit state, "ann", i) })
}

test "a site that has had a keeper still has one" {
  expect is_allowed("kim", state => state.has_keeper = true)
  expect not is_allowed("kim", has_keeper: true, state => state.has_keeper = false)
}

test "only a keeper changes who is approved" {
  user_id = each("kim", "ann", "bo", "")
  expect is_allowed(user_id, state => state.approved.put("bo", ())) == (user_id == "kim")
  expect is_allowed(user_id, state => state.approved.remove("ann")) == (user_id == "kim")
}

test "a change of approval changes no entry" {
  expect not is_allowed("kim", state => {
    state.approved.remove("ann")
    put_board(edit state, "kim", 1)
  })
}

test "an account that's waiting can only remove" {
  user_id = each("kim", "ann", "bo", "")
  expect is_allowed(user_id, has_keeper: true, state => put_board(edit state, user_id, 1))
    == (user_id == "kim" or user_id == "ann")

  expect is_allowed("ann", has_keeper: true, state => put_board(edit state, "ann", 0, "New"))
  expect not is_allowed("ann", true, [], state => put_board(edit state, "ann", 0, "New"))
  expect is_allowed("ann", true, [], state => state.entries.remove(("board", "0")))
}
