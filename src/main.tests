import server/scenarios { anonymous }
import ./scenes { designer_settings, log_in, round_json }

with scenarios

fn with_server(scene: fn()) { scenarios.run(main, settings: designer_settings, scene) }

// ## Rounds

test "the designer posts a round, whose share is 10 pairs or all that there are" {
  with_server(() => {
    dee = log_in("dee")
    round = dee.post("/api/rounds", round_json(3))
    expect round.status() == 201 and round.int_at("share") == 3
    expect round.json_at("sketches.2") == `{"id":2,"title":"Logo 2","link":"https://example.com/2"}`
    expect dee.post("/api/rounds", round_json(50)).int_at("share") == 10
    expect dee.post("/api/rounds", round_json(6, share: 15)).int_at("share") == 15
    expect anonymous().post("/api/rounds", round_json(3)).status() == 401
  })
}

test "a round that can't be shown or finished is refused" {
  with_server(() => {
    dee = log_in("dee")
    for body in [
      round_json(1),
      round_json(51),
      round_json(3, share: 0),
      round_json(3, share: 4),
      round_json(2).replace(`"Logo"`, `" "`),
      round_json(2).replace("https://example.com/1", "javascript:alert(1)"),
    ] {
      expect dee.post("/api/rounds", body).status() == 400
    }
  })
}
