import server/scenarios { anonymous }
import ./helpers { between, plans_on, publish, shown_on, sign_up, with_server }

with scenarios

const catalog: List<Text> = [
  "board pi\nlabel i2c1",
  "overlay rtc\nref i2c1\nclaim gpio4",
  "overlay fan\nclaim gpio4",
]

// `field` is as the page's HTML has it.
fn expect_refusal(path: Str, field: Str) {
  reply = anonymous().get(path)
  expect reply.status() == 400 and reply.body.contains("“{field}”")
  expect not between(reply.body, "<main>", "</main>").contains("class=")
}

test "a mangled field is refused by name, with no verdict or plan" {
  with_server(() => {
    publish(sign_up("ann"), catalog)
    expect_refusal("/stack?board=pi&overlay=rtc&amp;overlay=fan", "amp;overlay")
    expect_refusal("/stack?board=pi&overlay=rtc&overlay2=fan", "overlay2")
    expect_refusal("/stack?board=pi&overlay=rtc&without=fan", "without")
    expect_refusal("/plan?board=pi&overlay=rtc&Without=fan", "Without")
    expect_refusal("/plan?Board=pi&overlay=rtc", "Board")
    expect_refusal("/plan?overlay=rtc&%3Cboard%3E", "&lt;board&gt;")
  })
}

test "a field that a forum has added to a link is ignored" {
  with_server(() => {
    publish(sign_up("ann"), catalog)
    expect shown_on("/stack?board=pi&overlay=rtc&utm_source=overlay-forum&fbclid=abc")
      == ["compatible"]
    expect plans_on("/plan?overlay=rtc&without=fan&from=pi") == ["pi: rtc"]
  })
}
