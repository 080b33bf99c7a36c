// Steps that the scenes share. They run the real server on a simulated network, disk and clock.
import json
import server/scenarios { TestClient, anonymous, as_user }
import ./sketches { Sketch }

pub const designer_settings: List<Text> = ["DESIGNER_NAME=dee", "DESIGNER_PASSWORD=dee password"]

pub fn log_in(name: Str) -> TestClient {
  login = json.object().put("name", name).put("password", "{name} password").finish()
  as_user(name).with_login(anonymous().post("/api/login", login))
}

pub fn round_json(sketch_count: Size, share: Int? = none, title: Str = "Logo") -> Text {
  posted = List.filled_by(sketch_count, id => {
    Sketch { title: "{title} {id}", link: "https://example.com/{id}" }
  })

  body = json.object().put("title", title).put("sketches", posted)
  if share is some(size) { body.put("share", size).finish() } else { body.finish() }
}
