import server/scenarios
import ./scenes { choose, log_in, new_colleague, offered, post_round, with_server }

with scenarios

test "a department that was typed with a doubled space doesn't disagree with itself" {
  with_server(() => {
    dee = log_in("dee")
    round = post_round(dee, 2)
    for winner, (name, department) in [("ann", "Customer care"), ("bo", "Customer  care")] {
      colleague = new_colleague(dee, name, department)
      _ = offered(colleague, round)
      expect choose(colleague, round, winner, 1 - winner).status() == 201
    }

    expect dee.get("{round}/report").json_at("disagreements") == "[]"
  })
}
