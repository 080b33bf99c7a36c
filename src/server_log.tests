// The designer may run the server herself, so what it prints mustn't say who took part.
import json
import server/scenarios {
  BodyType, Checkpoint, DiskFault, TestClient, checkpoint, set_disk_fault, wait,
}
import ./pages/reader { attributes, press }
import ./scenes {
  browser_of, choose, colleague_id, log_in, new_colleague, no_such_round, offered, post_round,
  PostedRound, with_server,
}

with scenarios

// All that the server has printed since then. Some lines are written a little after their request.
fn printed(since: Checkpoint) -> List<Text> {
  wait(5s)
  since.log_lines() + [since.output()]
}

fn lines_naming(since: Checkpoint, designer: TestClient, name: Str) -> List<Text> {
  id = colleague_id(designer, name)
  printed(since).filter(line => line.contains(id) or line.contains(name))
}

fn choosing_form(page: scenarios.Reply, comment: Str) -> Text {
  ids = attributes(page, "input", "value")
  "left={ids[0]}&right={ids[1]}&winner={ids[0]}&comment={comment.percent_encode()}"
}

test "the log doesn't say who wrote a comment" {
  with_server(() => {
    dee = log_in("dee")
    (_, bob) = (new_colleague(dee, "ann", "Sales"), new_colleague(dee, "bob", "Sales"))
    var ann = browser_of("ann")
    round = post_round(dee, 3)
    since = checkpoint()

    form = choosing_form(press(edit ann, ann.get(round.page), "Start"), "too loud")
    next_form = choosing_form(ann.post("{round.page}/choices", form), "")
    expect ann.post("{round.page}/choices", form).contains("Your first answer stands.")
    (low, high) = offered(bob, round)
    for status in [201, 409] {
      expect choose(bob, round, low, high, "dull").status() == status
    }

    next_pair = offered(bob, round)
    expect dee.post("{round.api}/close", "").status() == 200
    expect ann.post("{round.page}/choices", next_form).status() == 409
    expect choose(bob, round, next_pair.0, next_pair.1).status() == 409

    for name in ["ann", "bob"] { expect lines_naming(since, dee, name) == [] }
    comments = dee.get("{round.api}/comments")
    for at, text in ["dull", "too loud"] {
      expect comments.text_at("comments.{at}.text") == text
      expect comments.text_at("comments.{at}.department") == "sales"
    }
  })
}

type Action = open_round | read_feed | ask_for_pair | choose
type Body = usual | other_pair | malformed | long_comment | too_large
type Sender = usual | with_key | other_site | other_host
type Situation = usual | withdrawn | closed | no_such_round | has_left | full_disk | broken_disk
data Attempt { action: Action, by_api: Bool, body: Body, sender: Sender }
type Attempts = List<Attempt> where it.size <= 12

fn Attempt.send(self, colleague: TestClient, round: PostedRound) {
  client = match @sender {
    :usual => colleague
    :with_key => colleague.with_header("idempotency-key", "once")
    :other_site => colleague.with_header("sec-fetch-site", "cross-site")
    :other_host => colleague.with_host("other.example")
  }

  path = if @by_api { round.api } else { round.page }
  body_type: BodyType = if @by_api { :json } else { :form }
  _ = match @action {
    :open_round => client.get(path)
    :read_feed => client.get(if @by_api { "/api/feed" } else { "/" })
    :ask_for_pair => client.post("{path}/pair", @body_text(), body_type)
    :choose => client.post("{path}/choices", @body_text(), body_type)
  }
}

fn Attempt.body_text(self) -> Text {
  (loser, comment_size) = match @body {
    :usual => (1, 9)
    :other_pair => (2, 9)
    :malformed => return "%"
    :long_comment => (1, 2_001)
    :too_large => (1, 70_000)
  }

  comment = "a".repeat(comment_size)
  if not @by_api { return "left=0&right={loser}&winner=0&comment={comment}" }
  json.object().put("winner", 0).put("loser", loser).put("comment", comment).finish()
}

test "whatever becomes of asking or choosing, nothing that's printed says who it was" (
  situation: Situation,
  attempts: Attempts,
) {
  set_time_limit(120s)
  with_server(() => {
    dee = log_in("dee")
    bob = new_colleague(dee, "bob")
    var round = post_round(dee, 3)
    expect offered(bob, round) == (0, 1)
    match situation {
      :usual => {}
      :withdrawn => expect scenes.withdraw(dee, round, 0).status() == 200
      :closed => expect dee.post("{round.api}/close", "").status() == 200
      :no_such_round => round = no_such_round
      :has_left => _ = scenes.update_colleague(dee, "bob", has_left: true)
      :full_disk => set_disk_fault(:full, optional: true)
      :broken_disk => set_disk_fault(:error, optional: true)
    }

    since = checkpoint()
    for attempt in attempts { attempt.send(bob, round) }
    expect lines_naming(since, dee, "bob") == []
  })
}

test "a choice that's too large or can't be saved is reported, without its maker" {
  (fault, size, status, report) =
    each((DiskFault.ok, 70_000, 413, "got a 413"), (DiskFault.full, 9, 507, "full"))
  with_server(() => {
    dee = log_in("dee")
    (bob, round) = (new_colleague(dee, "bob"), post_round(dee, 2))
    _ = offered(bob, round)
    since = checkpoint()
    set_disk_fault(fault)
    expect choose(bob, round, 0, 1, "a".repeat(size)).status() == status
    expect printed(since).any(line => line.contains(report))
    expect lines_naming(since, dee, "bob") == []
  })
}
