// Reads the site's text format, which README.md describes. A file is read whole or not at all.
must only panic explicitly

part proofs/parser

import ./description { Description, Kind, Name, max_name_size }
import ./file_format {
  Words, without_repeats, are_good_lines, are_names, is_declaration, is_good_line, is_heading,
  is_plain_text, is_spelled_as_name, is_well_formed, name_count_of, describe, has_just,
  is_heading_of, lines_of, names_after, names_in, runs_on, statements_on, title_after, words_on,
}

pub const max_names = 2_000
pub const max_title_chars = 200
const byte_order_mark = "\u{FEFF}"

pub data Parsed { kind: Kind, name: Name, description: Description }

pub type Problem =
  | not_text
  | control_character
  | no_heading
  | bad_heading
  | second_heading
  | unknown_keyword(Text)
  | bad_name(Text)
  | keyword_among_names(Text)
  | no_names
  | too_many_names
  | bad_title
  | second_title

// The first problem in a file. Lines count from 1.
pub data Invalid { line: Int, problem: Problem }

pub fn Problem.explanation(self) -> Text {
  match self {
    :not_text => "this isn't UTF-8 text."
    :control_character => "it has a control character."
    :no_heading => "a file has to begin with “board NAME” or “overlay NAME”."
    :bad_heading => "a board or an overlay has exactly one name."
    :second_heading => "a file describes only one board or overlay."
    :unknown_keyword(word) => "“{word}” isn't one of title, label, claim and ref."
    :bad_name(word) => "“{word}” isn't a name. A name has up to {max_name_size} letters, digits, "
      + "dots, dashes and underscores, and begins with a letter or a digit."
    :keyword_among_names(word) => "“{word}” is among this line's names. Start a new line with it, "
      + "or write it in capitals, as “{word.upper_ascii()}”, if it's meant as a name."
    :no_names => "it needs at least one name."
    :too_many_names => "a file can have at most {max_names} labels, claims and references in all."
    :bad_title => "a title has 1 to {max_title_chars} characters."
    :second_title => "a file has only one title."
  }
}

// These statements have this heading, and declare just what's in this description.
pub spec fn Parsed.is_said_by(self, statements: [Words]) -> Bool {
  statements.size > 0
    and is_heading_of(statements[0], @kind, @name)
    and describe(statements, @description)
}

pub fn parse(file: [u8]) -> Parsed {
  // The harm: a name is lost or made up, and a stack that can't work is shown as compatible.
  claim if succeeds { result.is_said_by(statements_on(lines_of(file))) }

  // Or a line has two statements, and the second is taken for some of the first one's names.
  claim if succeeds {
    every line in lines_of(file) { not runs_on(words_on(line)) }
  }

  claim succeeds == is_well_formed(lines_of(file))

  // A refusal names the first bad line, or line 1 if all that's wrong is that there's no heading.
  claim if fails invalid {
    if are_good_lines(lines_of(file), lines_of(file).size) {
      invalid.line == 1
    } else {
      1 <= invalid.line <= lines_of(file).size
        and are_good_lines(lines_of(file), invalid.line - 1)
        and not is_good_line(lines_of(file), invalid.line - 1)
    }
  }

  content = file.strip_prefix(byte_order_mark) else file
  var parsed: Parsed? = none
  for index, bytes in content.split('\n').list() {
    invariant is_reading_of(parsed, statements_on(lines_of(file)[..index]))
    invariant are_good_lines(lines_of(file), index)

    spec was = parsed
    read_line(edit parsed, bytes.strip_suffix("\r") else bytes) catch problem {
      proof line_is_judged(was, parsed, lines_of(file), index)
      fail Invalid { line: index + 1, problem }
    }

    proof lines_add_up(was, parsed, lines_of(file), index)
    proof line_is_judged(was, parsed, lines_of(file), index)
  }

  parsed else fail Invalid { line: 1, problem: :no_heading }
}

// `parsed` is none until the heading has been read.
fn read_line(edit parsed: Parsed?, bytes: [u8]) {
  claim succeeds == (fits(old parsed, bytes) and is_within_limit(parsed, bytes))
  claim if fits(old parsed, bytes) { gains_line(old parsed, parsed, words_on(bytes)) }

  line = bytes.utf8() else fail Problem.not_text

  // An editor may show one of these as a line break, and then a comment could hide a claim.
  if line.chars.any(char => char != '\t' and char.is_unsafe_to_print()) {
    fail Problem.control_character
  }

  words = words_before_comment(line)
  keyword = words.first() else return
  if edit parsed is some(so_far) {
    read_statement(edit so_far.description, keyword, words[1..])
  } else {
    kind = Kind.from_name(keyword) else fail Problem.no_heading
    [_, name] = words else fail Problem.bad_heading
    parsed = Parsed { kind, name: read_name(name), description: Description {} }
  }
}

// A # inside a word doesn't begin a comment, so `claim gpio#4 uart0` can't quietly lose uart0.
fn words_before_comment(line: Str) -> List<Str> {
  claim result == words_on(line.bytes)

  var words = line.words().list()
  if words.find_where(word => word.starts_with("#")) is some(comment) { words.truncate(comment) }
  words
}

fn read_statement(edit description: Description, keyword: Str, words: [Str]) {
  spec is_allowed = is_declaration([keyword] + words, (old description).title.size > 0)
  claim succeeds == (is_allowed and name_total(description) <= 2_000)
  claim if is_allowed {
    gains_statement(old description, description, [keyword] + words)
  }

  match keyword {
    "label" => add_names(edit description.labels, words)
    "claim" => add_names(edit description.pin_groups, words)
    "ref" => add_names(edit description.references, words)
    "title" => set_title(edit description, words.join(" "))
    "board" | "overlay" => fail Problem.second_heading
    else => fail Problem.unknown_keyword(excerpt(keyword))
  }

  name_count = description.labels.size + description.pin_groups.size + description.references.size
  if name_count > max_names { fail Problem.too_many_names }
}

fn set_title(edit description: Description, title: Str) {
  if not description.title.is_empty() { fail Problem.second_title }
  if not (1 <= title.char_count() <= max_title_chars) { fail Problem.bad_title }
  description.title = title
}

fn add_names(edit names: Set<Name>, words: [Str]) {
  claim succeeds == are_names(words)
  claim if succeeds {
    gains_names(old names, names, words.map(word => word.bytes.lower_ascii()))
  }

  if words.is_empty() { fail Problem.no_names }
  for word in words {
    if word is "label" | "claim" | "ref" { fail Problem.keyword_among_names(word) }
    names.add(read_name(word))
  }
}

fn read_name(word: Str) -> Name {
  claim succeeds == is_spelled_as_name(word.bytes)
  claim if succeeds { result.bytes == word.bytes.lower_ascii() }

  Name.of(word.lower_ascii()) else fail Problem.bad_name(excerpt(word))
}

// Shortens a word that's quoted in a message.
fn excerpt(word: Str) -> Text {
  if word.size > 80 { "{word.first_bytes(80)}…" } else { word }
}
