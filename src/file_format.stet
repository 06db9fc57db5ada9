// What a file says, by README.md's account of the format. This is only for the parser's claims, and
// none of it runs. It mustn't call the parser's code, or one slip would be in both.
import ./description { Description, Kind, Name }

pub type Words = List<List<u8>>

pub spec fn lines_of(file: [u8]) -> List<List<u8>> {
  lines = (file.strip_prefix([0xEF, 0xBB, 0xBF]) else file).parts('\n')
  lines.map(line => line.strip_suffix("\r") else line)
}

// A line's words, up to the first one that begins with a #.
pub spec fn words_on(line: [u8]) -> Words {
  words = line.word_list()
  words[..words.find_where(word => word.starts_with("#")) else words.size]
}

// The words of each line that has any.
pub spec fn statements_on(lines: [List<u8>]) -> List<Words> {
  lines.map(line => words_on(line)).filter(words => words.size > 0)
}

pub spec fn begins_with(statement: Words, keyword: [u8]) -> Bool {
  statement.size > 0 and statement[0] == keyword
}

pub spec fn names_after(keyword: [u8], statement: Words) -> Words {
  if begins_with(statement, keyword) { statement[1..].map(word => word.lower_ascii()) } else { [] }
}

// The names in all of the statements that begin with `keyword`.
pub spec fn names_in(statements: [Words], keyword: [u8]) -> Words {
  statements.flat_map(statement => names_after(keyword, statement))
}

// The set has every name that's written, and no others.
pub spec fn has_just(names: Set<Name>, written: Words) -> Bool {
  (every word in written {
    any name in names { name.bytes == word }
  }) and every name in names { written.has(name.bytes) }
}

pub spec fn is_heading_of(statement: Words, kind: Kind, name: Name) -> Bool {
  statement.size == 2
    and statement[0] == kind.name.bytes
    and statement[1].lower_ascii() == name.bytes
}

pub spec fn title_after(statement: Words) -> List<u8> {
  if begins_with(statement, "title") { statement[1..].join(" ") } else { [] }
}

pub spec fn describe(statements: [Words], description: Description) -> Bool {
  has_just(description.labels, names_in(statements, "label"))
    and has_just(description.pin_groups, names_in(statements, "claim"))
    and has_just(description.references, names_in(statements, "ref"))
    and description.title.bytes == statements.flat_map(statement => title_after(statement))
}
