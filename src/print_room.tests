// What the scenes share. They run the real server on a simulated network, disk and clock.
import json
import multipart
import server/scenarios { Reply, TestClient, anonymous, as_user, peer_address }
import ./main

// Runs a scene in a room with two printers, "lobby" and "annex".
pub fn with_server(scene: fn()) {
  addresses =
    json.object().put("lobby", "{peer_address("lobby")}").put("annex", "{peer_address("annex")}")
  config = json.object().object("printers", addresses).finish()
  scenarios.run(main.main, files: [("printers.json", config.bytes)], scene)
}

pub fn sign_up(name: Str) -> TestClient {
  as_user(name).with_login(anonymous().post("/join", "name={name}&password={name}+password", :form))
}

pub fn log_in(name: Str) -> TestClient {
  as_user(name)
    .with_login(anonymous().post("/login", "name={name}&password={name}+password", :form))
}

pub fn post_form(desk: TestClient, parts: [multipart.Part]) -> Reply {
  form = multipart.encode(parts)
  desk.with_header("content-type", form.content_type).call_with_bytes("POST", "/jobs", form.body)
}

pub fn submit(
  desk: TestClient,
  contents: [u8],
  pages: Str = "",
  copies: Str = "",
  printer: Str = "lobby",
) -> Reply {
  post_form(desk, [
    :field("printer", printer),
    :field("pages", pages),
    :field("copies", copies),
    :file("document", "report.txt", "text/plain", contents),
  ])
}

// Returns a document whose pages read "TITLE 1", "TITLE 2" and so on.
pub fn document(title: Str, page_count: Size) -> Text {
  List.filled_by(page_count, i => "{title} {i + 1}").join("\u{c}")
}
