// Which names are one department, how it's spelled and how long it may be, in the API and on pages.
import server/auth
import server/http { Request, Response, Staff }
import server/members
import server/saved_state
import server/scenarios { TestClient, kill, start, stored_rows }
import server/verbs { Verbs }
import ./accounts
import ./colleagues
import ./main
import ./pages/reader { colleagues_on, press }
import ./samples { unseen_text, UnseenRun }
import ./scenes {
  browser_of, choose, invite, log_in, new_colleague, offered, post_round, turnout_rows,
  update_colleague, with_server,
}
import ./state { Colleague, database }

with scenarios

// ## Names that are one department

test "a department that was typed with a doubled space doesn't disagree with itself" {
  with_server(() => {
    dee = log_in("dee")
    round = post_round(dee, 2)
    for winner, (name, department) in [("ann", "Customer care"), ("bo", "Customer  care")] {
      colleague = new_colleague(dee, name, department)
      _ = offered(colleague, round)
      expect choose(colleague, round, winner, 1 - winner).status() == 201
    }

    expect dee.get("{round.api}/report").json_at("disagreements") == "[]"
  })
}

test "a department is known by how it reads, and has to have something to read" (
  before: UnseenRun,
  inside: UnseenRun,
  after: UnseenRun,
) {
  with_server(() => {
    dee = log_in("dee")
    typed = "{unseen_text(before)}Après{unseen_text(inside)}Vente{unseen_text(after)}"
    expected = if inside.any(it => it.is_gap) { "après vente" } else { "aprèsvente" }
    expect invite(dee, "ann", typed).text_at("department") == expected
    expect invite(dee, "ann", unseen_text(inside)).status() == 400

    _ = invite(dee, "bo")
    expect update_colleague(dee, "bo", typed).text_at("department") == expected
  })
}

test "a department is spelled as it was first typed, everywhere and after a restart" {
  with_server(() => {
    api = log_in("dee")
    for (name, typed) in [("ann", "Außendienst"), ("bob", "AUSSENDIENST"), ("cat", "Πωλήσεις")] {
      _ = new_colleague(api, name, typed)
    }

    (round, unanswered) = (post_round(api, 2), post_round(api, 2))
    for winner, name in ["ann", "bob"] {
      _ = offered(log_in(name), round)
      expect choose(log_in(name), round, winner, 1 - winner).status() == 201
    }

    for _ in 0..2 {
      for at, (name, shown) in [
        ("ann", "außendienst"),
        ("bob", "außendienst"),
        ("cat", "πωλήσεις"),
      ] {
        expect colleagues_on(api.get("/colleagues"))[at] == "{name} {shown} joined"
        expect api.get("/api/colleagues").text_at("colleagues.{at}.department") == shown
        var browser = browser_of(name)
        page = browser.post("{unanswered.page}/pair", "")
        expect page.contains("your department, {shown},")
        expect page.contains("You're the only one") == (name == "cat")
      }

      expect api.get("{round.api}/report").json_at("disagreements") == "[]"
      expect turnout_rows(api, round) == ["außendienst 2 0 2", "πωλήσεις 0 0 1"]
      kill()
      start([])
    }
  })
}

// ## Against a plain model

// Names with the same number are one department.
table Name    | department: Int | typed: Str            | lower: Str {
  sharp_s     | 1               | "Außendienst"         | "außendienst"
  double_s    | 1               | " AUSSEN\u{ad}DIENST" | "aussendienst"
  final_sigma | 2               | "ΠΩΛΉΣΕΙΣ"            | "πωλήσεις"
  plain_sigma | 2               | "Πωλήσεισ"            | "πωλήσεισ"
  composed    | 3               | "CAFÉ"                | "café"
  decomposed  | 3               | "Cafe\u{301}"         | "cafe\u{301}"
  dotless_i   | 4               | "Satış"               | "satış"
  dotted_i    | 5               | "SATIŞ"               | "satiş"
}

type Person = ann | bob | cat
type Step = move(Person, Name) | choose(Person, prefers_first: Bool)
type Steps = List<Step> where it.size <= 10

// Each person's department, and the one that they chose in.
type Model { working_in: Map<Person, Name> = Map(), chosen_in: Map<Person, Name> = Map() }

fn Model.in_use(self) -> List<Name> { @working_in.values() + @chosen_in.values() }

fn Model.place(edit self, person: Person, name: Name) {
  spelled = @in_use().first_where(it => it.department == name.department) else name
  @working_in[person] = spelled
}

fn shown_departments(designer: TestClient) -> List<Text> {
  listed = designer.get("/api/colleagues")
  List.filled_by(
    listed.int_at("colleagues.size"),
    at => listed.text_at("colleagues.{at}.department"),
  )
}

fn compare_with_model(invited_to: [Name; 3], steps: [Step]) {
  with_server(() => {
    dee = log_in("dee")
    round = post_round(dee, 2)
    var model = Model {}, clients = List<TestClient>()
    for at, person in Person.all {
      clients.push(new_colleague(dee, person.name, invited_to[at].typed))
      model.place(person, invited_to[at])
    }

    for step in steps {
      match step {
        :move(person, name) => {
          model.place(person, name)
          expect update_colleague(dee, person.name, name.typed).text_at("department")
            == model.working_in.get(person)?.lower
        }
        :choose(person, prefers_first) => {
          if model.chosen_in.has(person) { continue }
          _ = offered(clients[Int(person)], round)
          loser = Int(prefers_first)
          expect choose(clients[Int(person)], round, 1 - loser, loser).status() == 201
          model.chosen_in[person] = model.working_in.get(person) else panic("everyone is invited")
        }
      }
    }

    expect shown_departments(dee) == model.working_in.values().map(it => copy it.lower)
    rows = turnout_rows(dee, round).map(row => copy row.cut(' ').0)
    expect Set.of(rows) == Set.of(model.in_use().map(it => copy it.lower))

    // Whichever spelling is shown, a department has one row, and is on at most one side.
    expect rows.size == Set.of(model.in_use().map(it => it.department)).size
    report = dee.get("{round.api}/report")
    on_a_side = Name.all.filter(it => report.contains(it.lower)).map(it => it.department)
    expect Set.of(on_a_side).size == on_a_side.size
  })
}

test "a department keeps the spelling that's in use, or else is as typed in lower case" (
  invited_to: [Name; 3],
  steps: Steps,
) {
  set_time_limit(120s)
  compare_with_model(invited_to, steps)
}

test "once everyone has moved out of a department, only a stored choice keeps its spelling" {
  moves: List<Step> = [
    :move(:ann, :dotted_i),
    :move(:bob, :double_s),
    :choose(:bob, prefers_first: false),
  ]
  first: List<Step> = if each(false, true) { [:choose(:ann, prefers_first: true)] } else { [] }
  compare_with_model([:sharp_s, :dotless_i, :final_sigma], first + moves)
}

// ## Length

test "a department is taken up to its limit, and no further" {
  (excess, status) = each((0, 201), (1, 400))
  with_server(() => {
    dee = log_in("dee")
    expect invite(dee, "ann", "é".repeat(60 + excess)).status() == status
    expect invite(dee, "bo", " ").status() == 400
  })
}

test "a long name doesn't grow, and its unedited form changes nothing" {
  with_server(() => {
    var dee = browser_of("dee")
    typed = "Qualitätssicherung für Großkunden, Außendienst, Straßenbau"
    page =
      press(edit dee, dee.get("/colleagues"), "Invite", [("name", "ann"), ("department", typed)])
    expect colleagues_on(page)
      == ["ann qualitätssicherung für großkunden, außendienst, straßenbau invited"]
    sent_back = press(edit dee, dee.get("/colleagues"), "Change department", row: "ann")
    expect colleagues_on(sent_back) == colleagues_on(page)
    expect dee.path == "/colleagues"
  })
}

// Sends a colleague's department back, by the form and by the API.
fn expect_sent_back(name: Str, shown: Str) {
  var dee = browser_of("dee")
  saved = stored_rows("colleagues")
  page = press(edit dee, dee.get("/colleagues"), "Change department", row: name)
  expect page.status() == 200 and dee.path == "/colleagues"
  expect update_colleague(log_in("dee"), name, shown).text_at("department") == shown
  expect stored_rows("colleagues") == saved
}

// Each of these grows in lower case, or in its key.
table Growing    | text: Str {
  dotted_capital | "İ"
  sharp_s        | "ß"
  ligature       | "ﬃ"
}

test "any department can be sent back as it's shown" (beginning: Text, rest: Growing) {
  set_time_limit(120s)
  with_server(() => {
    first = beginning.first_bytes(50)
    typed = "{first}{rest.text.repeat(60 - first.char_count())}"
    expect_sent_back("ann", invite(log_in("dee"), "ann", typed).text_at("department"))
  })
}

// ## Saved departments

fn either_build() -> u8 {
  if Env.get("BUILD") == "new" { return main.main() }
  older_build() catch _ { return 1 }
  0
}

// Stands in for a build that saved departments by other rules.
fn older_build() {
  options = saved_state.Options { members: members.Options { token_transport: :cookie } }
  with saved_state.Store = database.open(options) {
    members.add_admin_from_env("DESIGNER_NAME", "DESIGNER_PASSWORD", database, state.designer_role)
    config = http.Config { staff_role: state.designer_role }
    http.serve(
      "127.0.0.1",
      scenarios.port,
      config,
      sign_in,
      http.coded_errors,
      add_old_routes,
      store: database.upkeep(),
    )
  }
}

fn sign_in(request: http.SignInRequest) -> auth.SignIn<Text> {
  members.identify_caller(request, database.members())
}

fn add_old_routes(edit router: http.Router<Text>) {
  accounts.add_routes(edit router)
  colleagues.add_routes(edit router)
  router.write("PUT /saved/:id/:department", save_department)
}

fn save_department(designer: Staff<Text>, request: Request, id: Str, department: Str) -> Response {
  database.write(request, designer, (saved, _) => {
    saved.colleagues.put(id, Colleague { department })
    http.empty(204)
  })
}

test "saved departments keep their spelling, whatever their length" {
  long = "qualitätssicherung für grosskunden, aussendienst, strassenbau"
  scenarios.run(either_build, settings: scenes.designer_settings, () => {
    dee = log_in("dee")
    for (name, saved) in [("ann", "aussendienst"), ("cat", long)] {
      path = "/saved/{invite(dee, name).text_at("id")}/{saved.percent_encode()}"
      expect dee.put(path, "").status() == 204
    }

    kill()
    start(["BUILD=new"])
    expect shown_departments(dee) == ["aussendienst", long]
    expect invite(dee, "bob", "Außendienst").text_at("department") == "aussendienst"
    expect_sent_back("cat", long)

    // Others can be put there too, but any other text of that length is too long.
    expect invite(dee, "cat", long).text_at("department") == long
    expect update_colleague(dee, "ann", long).text_at("department") == long
    for edited in ["{long} ", long.replace("q", "Q"), long.replace("q", "k")] {
      expect update_colleague(dee, "cat", edited, expected_status: 400).body
        == `{"error":"bad_request","message":"department: must have 1 to 60 characters","field":"department"}`
    }
  })
}
