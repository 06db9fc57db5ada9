// What a file says, by README.md's account of the format. This is only for the parser's claims, and
// none of it runs. It mustn't call the parser's code, or one slip would be in both.
import ./description { Description, Kind, Name }

pub type Words = List<List<u8>>

pub spec fn lines_of(file: [u8]) -> List<List<u8>> {
  lines = (file.strip_prefix([0xEF, 0xBB, 0xBF]) else file).parts('\n')
  lines.map(line => line.strip_suffix("\r") else line)
}

// A line's words, up to the first one that begins with a #.
pub spec fn words_on(line: [u8]) -> Words {
  words = line.word_list()
  words[..words.find_where(word => word.starts_with("#")) else words.size]
}

// The words of each line that has any.
pub spec fn statements_on(lines: [List<u8>]) -> List<Words> {
  lines.map(line => words_on(line)).filter(words => words.size > 0)
}

pub spec fn begins_with(statement: Words, keyword: [u8]) -> Bool {
  statement.size > 0 and statement[0] == keyword
}

pub spec fn names_after(keyword: [u8], statement: Words) -> Words {
  if begins_with(statement, keyword) { statement[1..].map(word => word.lower_ascii()) } else { [] }
}

// The names in all of the statements that begin with `keyword`.
pub spec fn names_in(statements: [Words], keyword: [u8]) -> Words {
  statements.flat_map(statement => names_after(keyword, statement))
}

// The set has every name that's written, and no others.
pub spec fn has_just(names: Set<Name>, written: Words) -> Bool {
  (every word in written {
    any name in names { name.bytes == word }
  }) and every name in names { written.has(name.bytes) }
}

pub spec fn is_heading_of(statement: Words, kind: Kind, name: Name) -> Bool {
  statement.size == 2
    and statement[0] == kind.name.bytes
    and statement[1].lower_ascii() == name.bytes
}

pub spec fn title_after(statement: Words) -> List<u8> {
  if begins_with(statement, "title") { statement[1..].join(" ") } else { [] }
}

// This is empty if there's no title.
pub spec fn title_in(statements: [Words]) -> List<u8> {
  statements.flat_map(statement => title_after(statement))
}

pub spec fn describe(statements: [Words], description: Description) -> Bool {
  has_just(description.labels, names_in(statements, "label"))
    and has_just(description.pin_groups, names_in(statements, "claim"))
    and has_just(description.references, names_in(statements, "ref"))
    and description.title.bytes == title_in(statements)
}

pub spec fn is_list_keyword(word: [u8]) -> Bool {
  word == "label" or word == "claim" or word == "ref"
}

// A list of names goes on into what reads as another.
pub spec fn runs_on(statement: Words) -> Bool {
  statement.size > 0
    and is_list_keyword(statement[0])
    and any word in statement[1..] { is_list_keyword(word) }
}

// The rest says which files are allowed. Its limits are README.md's, and not the code's constants.

pub spec fn is_plain_text(line: [u8]) -> Bool {
  line.size <= Size.max_items()
    and line.utf8() is some(text)
    and every char in text.chars { char == '\t' or not char.is_unsafe_to_print() }
}

pub spec fn is_spelled_as_name(word: [u8]) -> Bool {
  1 <= word.size <= 64
    and word[0] is 'a'..='z' | 'A'..='Z' | '0'..='9'
    and every byte in word { byte is 'a'..='z' | 'A'..='Z' | '0'..='9' | '.' | '-' | '_' }
}

pub spec fn are_names(words: Words) -> Bool {
  words.size > 0 and every word in words { is_spelled_as_name(word) and not is_list_keyword(word) }
}

pub spec fn is_heading(statement: Words) -> Bool {
  (begins_with(statement, "board") or begins_with(statement, "overlay"))
    and statement.size == 2
    and is_spelled_as_name(statement[1])
}

// A statement that may come after the heading.
pub spec fn is_declaration(statement: Words, has_title: Bool) -> Bool {
  if begins_with(statement, "title") {
    return not has_title and 1 <= title_after(statement).char_count() <= 200
  }

  (begins_with(statement, "label")
      or begins_with(statement, "claim")
      or begins_with(statement, "ref"))
    and are_names(statement[1..])
}

pub spec fn without_repeats(words: Words) -> Words {
  claim result.all_distinct(word => word)
  claim every word in words { result.has(word) }
  claim every word in result { words.has(word) }

  last = words.last() else return []
  others = without_repeats(words[..words.size - 1])
  if others.has(last) { others } else { others + [last] }
}

pub spec fn name_count_of(statements: [Words]) -> Int {
  without_repeats(names_in(statements, "label")).size
    + without_repeats(names_in(statements, "claim")).size
    + without_repeats(names_in(statements, "ref")).size
}

pub spec fn may_follow(earlier: [Words], statement: Words) -> Bool {
  if earlier.size == 0 { return is_heading(statement) }

  is_declaration(statement, title_in(earlier).size > 0)
    and name_count_of(earlier + [statement]) <= 2_000
}

pub spec fn is_good_line(lines: [List<u8>], at: Int) -> Bool {
  0 <= at < lines.size
    and is_plain_text(lines[at])
    and (words_on(lines[at]).size == 0
      or may_follow(statements_on(lines[..at]), words_on(lines[at])))
}

pub spec fn are_good_lines(lines: [List<u8>], count: Int) -> Bool {
  every at in 0..count { is_good_line(lines, at) }
}

pub spec fn is_well_formed(lines: [List<u8>]) -> Bool {
  statements_on(lines).size > 0 and are_good_lines(lines, lines.size)
}
