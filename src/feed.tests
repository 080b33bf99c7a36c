// Which rounds are in a colleague's feed. voting.tests has the routes for pairs and choices.
import server/scenarios
import ./scenes { answer_pairs, log_in, new_colleague, offered, post_round, with_server }

with scenarios

test "a round leaves the feed when it's finished or closed" {
  with_server(() => {
    dee = log_in("dee")
    (short, long, ann) = (post_round(dee, 2), post_round(dee, 4), new_colleague(dee, "ann"))
    expect ann.get("/api/feed").int_at("rounds.size") == 2
    expect dee.get("/api/feed").int_at("rounds.size") == 0

    expect offered(ann, short) == (0, 1) and scenes.choose(ann, short, 0, 1).status() == 201
    (low, high) = offered(ann, long)
    expect ann.get("/api/feed").json_at("rounds") == "[{ann.post("{long.api}/pair", "").body}]"

    expect ann.post("{long.api}/close", "").status() == 403
    expect dee.post("{long.api}/close", "").json_at("is_open") == "false"
    expect ann.get("/api/feed").int_at("rounds.size") == 0
    expect scenes.choose(ann, long, low, high).text_at("error") == "round_closed"
  })
}

test "the feed has the unfinished rounds, oldest first, a page at a time" {
  with_server(() => {
    dee = log_in("dee")
    ann = new_colleague(dee, "ann")
    posted = ["A", "B", "C"].map(title => post_round(dee, 2, title: title))
    answer_pairs(ann, posted[1], 1)
    first = ann.get("/api/feed?limit=1")
    expect first.int_at("rounds.size") == 1 and first.text_at("rounds.0.title") == "A"
    second = ann.get("/api/feed?limit=1&from={first.text_at("next")}")
    expect second.text_at("rounds.0.title") == "C" and second.json_at("next") == "null"
  })
}
