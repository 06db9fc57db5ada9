fn refusal(file: [u8]) -> (Int, Problem)? {
  _ = parse(file) catch invalid { return (invalid.line, invalid.problem) }
  none
}

test "a file declares labels, claims and references" {
  file = """
    # A clock on the first I2C bus.
    overlay rtc-hat
    title Real-time   clock  # the blue one

    label rtc
    claim gpio4\tgpio17
    ref i2c1
    ref gpio i2c1
    """

  description = Description {
    title: "Real-time clock",
    labels: Set.of(["rtc"]),
    pin_groups: Set.of(["gpio4", "gpio17"]),
    references: Set.of(["i2c1", "gpio"]),
  }

  expect parse(file) == Parsed { kind: :overlay, name: "rtc-hat", description }
}

expect parse("board bare") == Parsed { kind: :board, name: "bare", description: Description {} }

// Names ignore case, and a file may come from Windows.
expect parse("board Pi\nclaim UART0") == parse("board pi\nclaim uart0")
expect parse("\u{FEFF}board pi\r\nlabel a\r\n") == parse("board pi\nlabel a")
expect parse("board pi\r") == parse("board pi")

expect refusal(each("", "# only a comment", "label a", "Board pi")) == (1, :no_heading)
expect refusal(each("board", "board a b", "overlay #a")) == (1, :bad_heading)
expect refusal("board a\n\noverlay b") == (3, :second_heading)
expect refusal("board a\nclaims b") == (2, :unknown_keyword("claims"))
expect refusal("board ../a") == (1, :bad_name("../a"))
expect refusal("board a\nclaim b, c") == (2, :bad_name("b,"))
expect refusal("board a\nclaim gpio#4 uart0") == (2, :bad_name("gpio#4"))
expect refusal("board a\nref {"é".repeat(99)}") == (2, :bad_name("{"é".repeat(40)}…"))
expect refusal("board a\n{each("label", "claim", "ref")} # none") == (2, :no_names)
expect refusal("board a\nlabel b claim c") == (2, :keyword_among_names("claim"))
expect refusal("board a\n{each("label", "claim", "ref")} ref") == (2, :keyword_among_names("ref"))
expect refusal("board a\ntitle b\ntitle c") == (3, :second_title)
expect refusal("board a\ntitle {"é".repeat(200)}") is none
expect refusal("board a\ntitle {"é".repeat(each(0, 201))}") == (2, :bad_title)
expect refusal(concat(["board a\n# ", [0xFF]])) == (2, :not_text)

test "a comment can't hide a claim behind an unusual line break" {
  line_break = each("\r", "\u{B}", "\u{C}", "\u{85}", "\u{2028}", "\u{2029}")
  expect refusal("overlay a\n# note{line_break}claim uart0") == (2, :control_character)
}

// The parser and its claims both ask the standard library, so only this test fixes the list.
test "a file can't have a mark that changes the direction of text" {
  mark = each("\u{61C}", "\u{200E}", "\u{200F}", "\u{202A}", "\u{202E}", "\u{2066}", "\u{2069}")
  expect refusal("overlay a\n{each("title", "#")} b{mark}c") == (2, :control_character)
}

test "a title can be in any script, with the joiners that it needs" {
  title = each("שעון", "時計", "a\u{200C}b", "a\u{200D}b")
  expect parse("overlay a\ntitle {title}").description.title == title
}

test "a keyword can be a file's name, in a title or a comment, or a name if it has a capital" {
  file = "overlay ref\ntitle ADC with a ref input\nlabel REF claims # claim gpio4"
  description = Description { title: "ADC with a ref input", labels: Set.of(["ref", "claims"]) }
  expect parse(file) == Parsed { kind: :overlay, name: "ref", description }
  expect parse("board a\nclaim Label title board").description.pin_groups
    == Set.of(["label", "title", "board"])
}

test "a file has at most 2,000 names" {
  names = List.filled_by(1_000, i => "n{i}").join(" ")
  full = "board a\nlabel {names}\nclaim {names}\n"
  expect refusal(full) is none
  expect refusal("{full}ref one-more") == (4, :too_many_names)
}

type Keyword = label | claim_ | ref_
data Statement { keyword: Keyword, first: u8, others: List<u8>, has_comment: Bool }

fn Statement.names(self) -> List<Text> { ([@first] + @others).map(number => "n{number}") }

fn lines_for(statements: [Statement]) -> List<Text> {
  var lines: List<Text> = ["overlay made-up"]
  for statement in statements {
    comment = if statement.has_comment { " # claim hidden" } else { "" }
    lines.push("{statement.keyword.name.trim_suffix("_")} {statement.names().join(" ")}{comment}")
  }

  lines
}

test "every name is read into its own list, and nothing else is" (statements: List<Statement>) {
  description = parse(lines_for(statements).join("\n")).description
  for keyword in Keyword.all {
    written = statements.filter(it => it.keyword == keyword).flat_map(it => it.names())
    found = match keyword {
      :label => description.labels
      :claim_ => description.pin_groups
      :ref_ => description.references
    }

    expect Set.of(found.map(name => "{name}")) == Set.of(written)
  }
}

test "a lost line break between two statements refuses the file" (
  earlier: List<Statement>,
  one: Statement,
  other: Statement,
  later: List<Statement>,
) {
  var lines = lines_for(earlier + [Statement { ..one, has_comment: false }, other] + later)
  at = earlier.size + 1
  second = lines.remove(at + 1)
  lines[at].add("{each(" ", "\t")}{second}")
  expect refusal(lines.join("\n")) is some((line, _)) and line == at + 1
}

test "one bad line anywhere refuses the whole file" (statements: List<Statement>, place: u8) {
  var lines = lines_for(statements)
  at = Int(place) % (lines.size + 1)
  lines.insert(at, each("oops", "claim", "ref a/b", "label a\u{0}"))
  expect refusal(lines.join("\n")) is some((line, _)) and line == at + 1
}
