// Helpers for the scenes, which run the real server on a simulated network, disk and clock.
import json
import server/scenarios { TestClient, anonymous, as_user }
import ./main

pub fn with_server(scene: fn()) { scenarios.run(main.main, scene) }

pub fn sign_up(name: Str) -> TestClient {
  as_user(name).with_login(anonymous().post("/join", "name={name}&password={name}+password", :form))
}

pub fn log_in(name: Str) -> TestClient {
  as_user(name)
    .with_login(anonymous().post("/login", "name={name}&password={name}+password", :form))
}

// Makes a register whose first person has the client's name, and returns its path.
pub fn found_register(client: TestClient) -> Text {
  founder = json.object().put("key", client.name).put("name", client.name)
  body = json.object().put("name", "{client.name}'s food bank").object("administrator", founder)
  "/registers/" + client.post("/registers", body.finish()).text_at("id")
}
