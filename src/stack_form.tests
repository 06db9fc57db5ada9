import server/scenarios { anonymous }
import ./helpers {
  between, clock_catalog, plan_on, plans_on, publish, shown_on, sign_up, with_server,
}

with scenarios

const catalog: List<Text> = [
  "board pi\nlabel i2c1",
  "overlay rtc\nref i2c1\nclaim gpio4",
  "overlay fan\nclaim gpio4",
]

// Every verdict, plan and list of plans has a class.
fn has_answer(page: Str) -> Bool { between(page, "<main>", "</main>").contains("class=") }

// `field` is as the page's HTML has it.
fn expect_refusal(path: Str, field: Str) {
  reply = anonymous().get(path)
  expect reply.status() == 400 and reply.body.contains("“{field}”")
  expect not has_answer(reply.body)
}

test "a mangled field is refused by name, with no verdict or plan" {
  with_server(() => {
    publish(sign_up("ann"), catalog)
    expect_refusal("/stack?board=pi&overlay=rtc&amp;overlay=fan", "amp;overlay")
    expect_refusal("/stack?board=pi&overlay=rtc&overlay2=fan", "overlay2")
    expect_refusal("/stack?board=pi&overlay=rtc&without=fan", "without")
    expect_refusal("/plan?board=pi&overlay=rtc&Without=fan", "Without")
    expect_refusal("/plan?Board=pi&overlay=rtc", "Board")
    expect_refusal("/plan?overlay=rtc&%3Cboard%3E", "&lt;board&gt;")
  })
}

test "a field that a forum has added to a link is ignored" {
  with_server(() => {
    publish(sign_up("ann"), catalog)
    expect shown_on("/stack?board=pi&overlay=rtc&utm_source=overlay-forum&fbclid=abc")
      == ["compatible"]
    expect plans_on("/plan?overlay=rtc&without=fan&from=pi") == ["pi: rtc"]
  })
}

test "/stack asks for a board before it looks at the overlays, and /plan names the first unknown" {
  with_server(() => {
    publish(sign_up("ann"), clock_catalog)
    unfinished = anonymous().get("/stack?overlay=nosuch")
    expect unfinished.status() == 200 and unfinished.contains("Choose a board")

    for (query, name) in [
      ("overlay=nosuch", "nosuch"),
      ("board=pi&without=gone&overlay=nosuch", "nosuch"),
      ("board=po&without=gone&overlay=nosuch", "po"),
    ] {
      reply = anonymous().get("/plan?{query}")
      expect reply.status() == 404
      expect reply.body.contains("“{name}”") and reply.body.count("“") == 1
    }
  })
}

test "the first mangled field is refused ahead of an unknown name, and gets no form" {
  with_server(() => {
    publish(sign_up("ann"), clock_catalog)
    path = "/plan?board=nosuch&Without=rtc&overlay2=rtc"
    expect_refusal(path, "Without")
    expect not anonymous().get(path).body.contains(each("overlay2", "<form"))
  })
}

test "repeats count toward the 32 on /stack alone, and too many chosen is the first refusal" {
  with_server(() => {
    publish(sign_up("ann"), clock_catalog)
    repeated = "board=pi{"&overlay=rtc".repeat(33)}"
    expect anonymous().get("/stack?{repeated}").status() == 400
    expect plan_on("/plan?{repeated}") == "rtc"

    fields = List.filled_by(33, i => "without=n{i}&overlay=n{i}")
    reply = anonymous().get("/plan?{fields.join("&")}")
    expect reply.status() == 400 and reply.contains("A stack can have at most 32 overlays.")
  })
}

test "the forms suggest the first 1,000 overlays, and take any" {
  set_time_limit(120s)
  with_server(() => {
    names = List.filled_by(1_001, i => "o{i.zero_pad(4)}")
    files = ["board pi"] + names.map(name => "overlay {name}")
    publish(sign_up("ann"), files[..500])
    publish(sign_up("bo"), files[500..])

    for path in ["/stack", "/plan"] {
      list = between(anonymous().get(path).body, `<datalist id="overlays">`, "</datalist>")
      expect list.split_text("<option>")[1..].map(it => "{it.cut('<').0}") == names[..1_000]
    }

    expect shown_on("/stack?board=pi&overlay=o1000") == ["compatible"]
    expect plan_on("/plan?board=pi&overlay=o1000") == "o1000"
  })
}

type Page = stack | plan
type Field = board | overlay | without

table Extra | spelled: Str {
  entity    | "amp;"
  digit     | "2"
  brackets  | "[]"
  space     | "+"
  question  | "?"
  escaped   | "%3D"
  not_utf8  | "%FF"
}

// One of a field's letters may be written another way.
type Letter = plain | capital | escaped | escaped_capital

data Spelling { before: Extra?, letter: Letter, at: u8, after: Extra? }

fn Spelling.applied_to(self, field: Str) -> Text {
  at = Int(@at) % field.size
  letter: Text = match @letter {
    :plain => field[at..at + 1]
    :capital => field[at..at + 1].upper_ascii()
    :escaped => "%{Int(field[at]).hex(2)}"
    :escaped_capital => "%{(Int(field[at]) - 32).hex(2)}"
  }

  "{@before?.spelled else ""}{field[..at]}{letter}{field[at + 1..]}{@after?.spelled else ""}"
}

test "however a field is spelled, it's either obeyed or refused, and never dropped" (
  page: Page,
  field: Field,
  spelling: Spelling,
  comes_first: Bool,
) {
  (value, rest) = if field == :board {
    ("pi", "overlay=rtc")
  } else {
    ("fan", "board=pi&overlay=rtc")
  }

  paths = [field.name, spelling.applied_to(field.name)].map(name => {
    "/{page}?{if comes_first { "{name}={value}&{rest}" } else { "{rest}&{name}={value}" }}"
  })

  is_own = (page, field) != (:stack, :without)
    and (spelling.before, spelling.after) is (none, none)
    and spelling.letter is :plain | :escaped
  with_server(() => {
    publish(sign_up("ann"), catalog)
    reply = anonymous().get(paths[1])
    if is_own {
      expect reply.status() == 200 and reply.body == anonymous().get(paths[0]).body
    } else {
      expect reply.status() == 400 and not has_answer(reply.body)
      expect between(reply.body, "“", "”").lower_ascii().contains(field.name)
    }
  })
}
