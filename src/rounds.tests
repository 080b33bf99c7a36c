import server/scenarios
import ./scenes { log_in, round_json, with_server }

with scenarios

test "a link with a user name or a backslash is refused, since no page could lead to it" {
  link = each("https://guest:secret@example.com/fox", `https://example.com/?file=logos\fox`)
  with_server(() => {
    body = round_json(2).replace(`"https://example.com/1"`, json.quote(link))
    reply = log_in("dee").post("/api/rounds", body)
    expect reply.status() == 400 and reply.text_at("field") == "sketches[1].link"
  })
}
