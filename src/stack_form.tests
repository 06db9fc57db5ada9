import server/scenarios { anonymous }
import ./helpers { between, plans_on, publish, shown_on, sign_up, with_server }

with scenarios

const catalog: List<Text> = [
  "board pi\nlabel i2c1",
  "overlay rtc\nref i2c1\nclaim gpio4",
  "overlay fan\nclaim gpio4",
]

// Every verdict, plan and list of plans has a class.
fn has_answer(page: Str) -> Bool { between(page, "<main>", "</main>").contains("class=") }

// `field` is as the page's HTML has it.
fn expect_refusal(path: Str, field: Str) {
  reply = anonymous().get(path)
  expect reply.status() == 400 and reply.body.contains("“{field}”")
  expect not has_answer(reply.body)
}

test "a mangled field is refused by name, with no verdict or plan" {
  with_server(() => {
    publish(sign_up("ann"), catalog)
    expect_refusal("/stack?board=pi&overlay=rtc&amp;overlay=fan", "amp;overlay")
    expect_refusal("/stack?board=pi&overlay=rtc&overlay2=fan", "overlay2")
    expect_refusal("/stack?board=pi&overlay=rtc&without=fan", "without")
    expect_refusal("/plan?board=pi&overlay=rtc&Without=fan", "Without")
    expect_refusal("/plan?Board=pi&overlay=rtc", "Board")
    expect_refusal("/plan?overlay=rtc&%3Cboard%3E", "&lt;board&gt;")
  })
}

test "a field that a forum has added to a link is ignored" {
  with_server(() => {
    publish(sign_up("ann"), catalog)
    expect shown_on("/stack?board=pi&overlay=rtc&utm_source=overlay-forum&fbclid=abc")
      == ["compatible"]
    expect plans_on("/plan?overlay=rtc&without=fan&from=pi") == ["pi: rtc"]
  })
}

type Page = stack | plan
type Field = board | overlay | without

table Extra | spelled: Str {
  entity    | "amp;"
  digit     | "2"
  brackets  | "[]"
  space     | "+"
  question  | "?"
  escaped   | "%3D"
  not_utf8  | "%FF"
}

// One of a field's letters may be written another way.
type Letter = plain | capital | escaped | escaped_capital

data Spelling { before: Extra?, letter: Letter, at: u8, after: Extra? }

fn Spelling.applied_to(self, field: Str) -> Text {
  at = Int(@at) % field.size
  letter: Text = match @letter {
    :plain => field[at..at + 1]
    :capital => field[at..at + 1].upper_ascii()
    :escaped => "%{Int(field[at]).hex(2)}"
    :escaped_capital => "%{(Int(field[at]) - 32).hex(2)}"
  }

  "{@before?.spelled else ""}{field[..at]}{letter}{field[at + 1..]}{@after?.spelled else ""}"
}

test "however a field is spelled, it's either obeyed or refused, and never dropped" (
  page: Page,
  field: Field,
  spelling: Spelling,
  comes_first: Bool,
) {
  (value, rest) = if field == :board {
    ("pi", "overlay=rtc")
  } else {
    ("fan", "board=pi&overlay=rtc")
  }

  paths = [field.name, spelling.applied_to(field.name)].map(name => {
    "/{page}?{if comes_first { "{name}={value}&{rest}" } else { "{rest}&{name}={value}" }}"
  })

  is_own = (page, field) != (:stack, :without)
    and (spelling.before, spelling.after) is (none, none)
    and spelling.letter is :plain | :escaped
  with_server(() => {
    publish(sign_up("ann"), catalog)
    reply = anonymous().get(paths[1])
    if is_own {
      expect reply.status() == 200 and reply.body == anonymous().get(paths[0]).body
    } else {
      expect reply.status() == 400 and not has_answer(reply.body)
      expect between(reply.body, "“", "”").lower_ascii().contains(field.name)
    }
  })
}
