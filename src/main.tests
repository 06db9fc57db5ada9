// These tests run the real server on a simulated network, disk and clock.
import server/scenarios { anonymous }

with scenarios

fn with_server(scene: fn()) { scenarios.run(main, scene) }

test "a new catalog is empty" {
  with_server(() => {
    expect anonymous().get("/").contains("0 boards and 0 overlays")
  })
}

test "an unknown address gets a page that says so" {
  with_server(() => {
    reply = anonymous().get("/nowhere")
    expect reply.status() == 404 and reply.contains("<h1>Not found</h1>")
  })
}
