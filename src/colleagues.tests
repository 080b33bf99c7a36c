import server/scenarios
import ./samples { unseen_text, UnseenRun }
import ./scenes {
  choose, log_in, new_colleague, offered, post_round, update_colleague, with_server,
}

with scenarios

test "a department that was typed with a doubled space doesn't disagree with itself" {
  with_server(() => {
    dee = log_in("dee")
    round = post_round(dee, 2)
    for winner, (name, department) in [("ann", "Customer care"), ("bo", "Customer  care")] {
      colleague = new_colleague(dee, name, department)
      _ = offered(colleague, round)
      expect choose(colleague, round, winner, 1 - winner).status() == 201
    }

    expect dee.get("{round.api}/report").json_at("disagreements") == "[]"
  })
}

test "a department is known by how it reads, and has to have something to read" (
  before: UnseenRun,
  inside: UnseenRun,
  after: UnseenRun,
) {
  with_server(() => {
    dee = log_in("dee")
    typed = "{unseen_text(before)}Après{unseen_text(inside)}Vente{unseen_text(after)}"
    expected = if inside.any(it => it.is_gap) { "après vente" } else { "aprèsvente" }
    expect scenes.invite(dee, "ann", typed).text_at("department") == expected
    expect scenes.invite(dee, "ann", unseen_text(inside)).status() == 400

    _ = scenes.invite(dee, "bo")
    expect update_colleague(dee, "bo", typed).text_at("department") == expected
  })
}
