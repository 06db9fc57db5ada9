// What the tests of the whole server share. They run it on a simulated network, disk and clock.
import multipart
import server/scenarios { Reply, TestClient, anonymous, as_user }
import ./main

pub fn with_server(scene: fn()) { scenarios.run(main.main, scene) }

pub fn sign_up(name: Str) -> TestClient {
  as_user(name).with_login(anonymous().post("/join", "name={name}&password={name}+password", :form))
}

pub fn log_in(name: Str) -> TestClient {
  as_user(name)
    .with_login(anonymous().post("/login", "name={name}&password={name}+password", :form))
}

// Sends a file as a browser's upload form does.
pub fn upload_file(client: TestClient, content: [u8], field: Str = "file") -> Reply {
  form = multipart.encode([:file(field, "part.txt", "text/plain", content)]) catch _ {
    panic("the form can't be encoded")
  }

  client.with_header("content-type", form.content_type)
    .call_with_bytes("POST", "/upload", form.body)
}

pub fn publish(client: TestClient, files: [Text]) {
  for file in files { expect upload_file(client, file).status() == 303 }
}
