// The designer may run the server herself, so what it prints mustn't say who took part.
import server/scenarios { Checkpoint, TestClient, checkpoint, wait }
import ./pages/reader { attributes, press }
import ./scenes {
  browser_of, choose, colleague_id, log_in, new_colleague, offered, post_round, with_server,
}

with scenarios

// All that the server has printed since then. Some lines are written a little after their request.
fn printed(since: Checkpoint) -> List<Text> {
  wait(5s)
  since.log_lines() + [since.output()]
}

fn lines_naming(since: Checkpoint, designer: TestClient, name: Str) -> List<Text> {
  id = colleague_id(designer, name)
  printed(since).filter(line => line.contains(id) or line.contains(name))
}

fn choosing_form(page: scenarios.Reply, comment: Str) -> Text {
  ids = attributes(page, "input", "value")
  "left={ids[0]}&right={ids[1]}&winner={ids[0]}&comment={comment.percent_encode()}"
}

test "the log doesn't say who wrote a comment" {
  with_server(() => {
    dee = log_in("dee")
    (_, bob) = (new_colleague(dee, "ann", "Sales"), new_colleague(dee, "bob", "Sales"))
    var ann = browser_of("ann")
    round = post_round(dee, 3)
    (since, path) = (checkpoint(), round.trim_prefix("/api"))

    form = choosing_form(press(edit ann, ann.get(path), "Start"), "too loud")
    next_form = choosing_form(ann.post("{path}/choices", form), "")
    expect ann.post("{path}/choices", form).contains("Your first answer stands.")
    (low, high) = offered(bob, round)
    for status in [201, 409] {
      expect choose(bob, round, low, high, "dull").status() == status
    }

    next_pair = offered(bob, round)
    expect dee.post("{round}/close", "").status() == 200
    expect ann.post("{path}/choices", next_form).status() == 409
    expect choose(bob, round, next_pair.0, next_pair.1).status() == 409

    for name in ["ann", "bob"] { expect lines_naming(since, dee, name) == [] }
    comments = dee.get("{round}/comments")
    for at, text in ["dull", "too loud"] {
      expect comments.text_at("comments.{at}.text") == text
      expect comments.text_at("comments.{at}.department") == "sales"
    }
  })
}
