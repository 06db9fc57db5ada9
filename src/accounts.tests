import server/scenarios { Reply, anonymous }
import ./helpers { publish, sign_up, with_server }

with scenarios

const rule =
  "up to 64 ASCII letters, digits, dots, dashes and underscores, and begins with a letter"

fn try_join(name: Str) -> Reply {
  anonymous().post("/join", "name={name.percent_encode()}&password=a+long+password", :form)
}

test "a name that could pass for another's is refused with the rule" {
  with_server(() => {
    _ = sign_up("ann")
    reply = try_join(each("\u{430}nn", "an n", "-ann"))  // The first has a Cyrillic "a".
    expect reply.status() == 400 and reply.contains(rule)
    publish(sign_up("Ann_2"), ["board pi"])
  })
}
