// What one person can tell of another's choices. `two_worlds` finds the routes by itself, including
// any that are added later.
import server/scenarios { TestClient, anonymous }
import server/two_worlds
import ./scenes {
  answer_pairs, choose, colleague_id, log_in, new_colleague, offered, post_round, PostedRound,
  two_sketches, with_server, withdraw, withdraw_by_form,
}

with scenarios

test "someone who hasn't finished can't tell which sketch is ahead" {
  // By choosing, Bo finishes his share, and then he may see the ranking.
  finishing: List<Text> = ["POST /api/rounds/:id/choices", "POST /rounds/:id/choices"]
  two_worlds.run(with_server, worlds => {
    dee = log_in("dee")
    (ann, bo, round) = (new_colleague(dee, "ann"), new_colleague(dee, "bo"), post_round(dee, 2))
    _ = offered(ann, round)
    _ = worlds.secretly_either(
      ann,
      [bo, anonymous()],
      () => choose(ann, round, 0, 1),
      () => choose(ann, round, 1, 0),
    )
    _ = offered(bo, round)
    ann_id = colleague_id(dee, "ann")
    for outsider in [bo, anonymous()] {
      _ = outsider.patch("/api/colleagues/{ann_id}", `{"department":"it"}`)
      for action in ["department", "left", "back"] {
        _ = outsider.post("/colleagues/{ann_id}/{action}", "department=it", :form)
      }

      _ = outsider.post("/new-round", "title=Logo&sketches={two_sketches}", :form)
      _ = withdraw(outsider, round, 0)
      _ = withdraw_by_form(outsider, round, 0)
      _ = outsider.post("{round.api}/close", "")
      _ = outsider.post("{round.page}/close", "", :form)
      _ = outsider.post("/join", "code=guess&password=a+long+password", :form)
    }
  }, except: finishing)
}

// `two_worlds` tries every other write by itself, but finds no arguments for these.
fn try_forms(outsider: TestClient, round: PostedRound) {
  _ = outsider.post("/join", "code=guess&password=a+long+password", :form)
  _ = outsider.post("{round.page}/choices", "left=0&right=1&winner=0", :form)
  _ = withdraw(outsider, round, 0)
  _ = withdraw_by_form(outsider, round, 0)
  _ = outsider.post("/new-round", "title=Logo&sketches={two_sketches}", :form)
}

test "someone who has finished can't tell what another wrote" {
  two_worlds.run(with_server, worlds => {
    dee = log_in("dee")
    (ann, bo, round) = (new_colleague(dee, "ann"), new_colleague(dee, "bo"), post_round(dee, 2))
    answer_pairs(bo, round, 1)
    _ = offered(ann, round)
    _ = worlds.secretly_either(
      dee,
      [bo],
      () => choose(ann, round, 0, 1, "Bolder"),
      () => choose(ann, round, 0, 1),
    )
    try_forms(bo, round)
  })
}

test "the designer can't tell who in a department chose or wrote something" {
  two_worlds.run(with_server, worlds => {
    dee = log_in("dee")
    (ann, bo, round) = (new_colleague(dee, "ann"), new_colleague(dee, "bo"), post_round(dee, 2))
    cy = new_colleague(dee, "cy", "it")
    for colleague in [ann, bo, cy] { _ = offered(colleague, round) }
    _ = choose(cy, round, 1, 0, "Clearer")
    _ = worlds.secretly_either(
      ann,
      [dee],
      () => choose(ann, round, 0, 1, "Bolder"),
      () => choose(bo, round, 0, 1, "Bolder"),
    )
    worlds.also_get(["{round.api}/comments?limit=1", "{round.page}/ranking?limit=1"])
    try_forms(dee, round)
  })
}
