// What each step of the parser does, and why those steps add up to the claims on `parse`.
part of parser

// What has been read so far is what these statements say.
spec fn is_reading_of(parsed: Parsed?, statements: [Words]) -> Bool {
  if parsed is some(so_far) { so_far.is_said_by(statements) } else { statements.size == 0 }
}

spec fn gains_names(was: Set<Name>, now: Set<Name>, written: Words) -> Bool {
  (every name in was { now.has(name) })
    and (every word in written {
      any name in now { name.bytes == word }
    })
    and every name in now { was.has(name) or written.has(name.bytes) }
}

spec fn gains_statement(was: Description, now: Description, statement: Words) -> Bool {
  gains_names(was.labels, now.labels, names_after("label", statement))
    and gains_names(was.pin_groups, now.pin_groups, names_after("claim", statement))
    and gains_names(was.references, now.references, names_after("ref", statement))
    and now.title.bytes == was.title.bytes + title_after(statement)
}

spec fn gains_line(was: Parsed?, now: Parsed?, words: Words) -> Bool {
  if words.size == 0 { return identical(now, was) }
  some(after) = now else return false
  if was is some(before) {
    after.kind == before.kind
      and after.name == before.name
      and gains_statement(before.description, after.description, words)
  } else {
    is_heading_of(words, after.kind, after.name) and identical(after.description, Description {})
  }
}

proof fn names_add_up(was: Set<Name>, now: Set<Name>, earlier: Words, written: Words) {
  require has_just(was, earlier), gains_names(was, now, written)
  claim has_just(now, earlier + written)
}

proof fn statements_add_up(was: Description, now: Description, earlier: [Words], statement: Words) {
  require describe(earlier, was), gains_statement(was, now, statement)
  claim describe(earlier + [statement], now)

  // Each of the three sets gains the names after its own keyword.
  names_add_up(was.labels, now.labels, names_in(earlier, "label"), names_after("label", statement))
  names_add_up(
    was.pin_groups,
    now.pin_groups,
    names_in(earlier, "claim"),
    names_after("claim", statement),
  )
  names_add_up(
    was.references,
    now.references,
    names_in(earlier, "ref"),
    names_after("ref", statement),
  )
}

proof fn one_more_line(lines: [List<u8>], at: Int) {
  require 0 <= at < lines.size

  spec words = words_on(lines[at])
  claim statements_on(lines[..at + 1])
    == statements_on(lines[..at]) + if words.size > 0 { [words] } else { [] }
}

proof fn lines_add_up(was: Parsed?, now: Parsed?, lines: [List<u8>], at: Int) {
  require 0 <= at < lines.size
  require is_reading_of(was, statements_on(lines[..at])), gains_line(was, now, words_on(lines[at]))
  claim is_reading_of(now, statements_on(lines[..at + 1]))

  one_more_line(lines, at)
  if words_on(lines[at]).size > 0 and was is some(before) and now is some(after) {
    statements_add_up(
      before.description,
      after.description,
      statements_on(lines[..at]),
      words_on(lines[at]),
    )
  }
}

// The line is allowed after what has been read, apart from the limit on names.
spec fn fits(parsed: Parsed?, line: [u8]) -> Bool {
  if not is_plain_text(line) { return false }
  words = words_on(line)
  if words.size == 0 { return true }
  if parsed is some(so_far) {
    is_declaration(words, so_far.description.title.size > 0)
  } else {
    is_heading(words)
  }
}

spec fn name_total(description: Description) -> Int {
  description.labels.size + description.pin_groups.size + description.references.size
}

spec fn is_within_limit(parsed: Parsed?, line: [u8]) -> Bool {
  words_on(line).size == 0
    or if parsed is some(so_far) { name_total(so_far.description) <= 2_000 } else { true }
}

proof fn repeats_count_once(names: Set<Name>, written: Words) {
  require has_just(names, written)
  claim names.size == without_repeats(written).size

  pigeonhole(names.keys(), name => name.bytes, without_repeats(written))
  pigeonhole(without_repeats(written), word => word, names.keys().map(name => name.bytes))
}

proof fn names_are_counted(description: Description, statements: [Words]) {
  require describe(statements, description)
  claim name_total(description) == name_count_of(statements)

  // Each of the three sets is counted by itself.
  repeats_count_once(description.labels, names_in(statements, "label"))
  repeats_count_once(description.pin_groups, names_in(statements, "claim"))
  repeats_count_once(description.references, names_in(statements, "ref"))
}

proof fn line_is_judged(was: Parsed?, now: Parsed?, lines: [List<u8>], at: Int) {
  require 0 <= at < lines.size, is_reading_of(was, statements_on(lines[..at]))
  require if fits(was, lines[at]) { gains_line(was, now, words_on(lines[at])) }
  claim is_good_line(lines, at) == (fits(was, lines[at]) and is_within_limit(now, lines[at]))

  if fits(was, lines[at]) and now is some(after) {
    one_more_line(lines, at)
    lines_add_up(was, now, lines, at)
    names_are_counted(after.description, statements_on(lines[..at + 1]))
  }
}
