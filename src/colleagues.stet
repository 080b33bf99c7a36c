// The designer's routes for inviting colleagues, and for shutting out those who have left.
import error
import json { Json }
import client/new_token { NewToken }
import server/auth
import server/http { Created, Reply, Request, Response, Staff }
import server/members { Member, Members }
import server/password_reset
import server/saved_state { Tx }
import server/verbs { Verbs }
import ./departments
import ./state { Colleague, database, State }

pub fn add_routes(edit router: http.Router<Text>) {
  router.read("GET /api/colleagues", list)
  router.write("POST /api/colleagues", invite)
  router.write("PATCH /api/colleagues/:id", update)
}

// Whether no other colleague who has joined, and hasn't left, is in this department.
pub fn is_alone_in(state: State, accounts: Members, id: Str, department: Str) -> Bool {
  for other in state.colleagues.all() {
    if other.key() == id or other.value().department != department { continue }
    if is_present(accounts, other.key()) { return false }
  }

  true
}

// The department of each colleague who has joined and hasn't left.
pub fn present_departments(state: State, accounts: Members) -> List<Text> {
  var found = List<Text>()
  for row in state.colleagues.all() {
    if is_present(accounts, row.key()) { found.push(row.value().department) }
  }

  found
}

// Someone who was invited since `accounts` was read isn't in it.
fn is_present(accounts: Members, id: Str) -> Bool {
  accounts.get(id) is some(member) and not member.invited and not member.disabled
}

pub data ColleagueView is Json {
  id: Text,
  name: Text,
  department: Text,
  has_joined: Bool,
  has_left: Bool,
}

fn colleague_view(member: Member, colleague: Colleague) -> ColleagueView {
  ColleagueView {
    id: member.id,
    name: member.name,
    department: colleague.department,
    has_joined: not member.invited,
    has_left: member.disabled,
  }
}

data ColleagueList is Json { colleagues: List<ColleagueView> }

fn list(_: Staff<Text>, request: Request) -> ColleagueList {
  accounts = database.members()
  database.read(request, state => ColleagueList { colleagues: everyone(state, accounts) })
}

pub fn everyone(state: State, accounts: Members) -> List<ColleagueView> {
  accounts.list().items
    .filter_map(member => colleague_view(member, try state.colleagues.get(member.id)))
}

pub data Invitation is Json { name: Text, department: Text }

fn invite(designer: Staff<Text>, request: Request, invitation: Invitation) -> Response {
  database.write(request, designer, (state, tx) => {
    code = auth.new_token()
    invited = add_invited(edit state, edit tx, designer, invitation, code)
    Created(invited).respond().with_token("code", code)
  })
}

// Inviting someone again before they've joined replaces their code.
pub fn add_invited(
  edit state: State,
  edit tx: Tx,
  designer: Staff<Text>,
  invitation: Invitation,
  code: NewToken,
) -> ColleagueView {
  department = departments.name_to_store(state, designer, invitation.department)
  colleague = Colleague { department }
  permission = members.as_staff(designer)
  member = password_reset.invite_by_hand(edit tx, invitation.name, code, permission, database)
  state.colleagues.put(member.id, colleague)
  tx.mark_response_secret()
  colleague_view(member, colleague)
}

pub data Changes is Json { department: Text? = none, has_left: Bool? = none }

fn update(designer: Staff<Text>, request: Request, id: Str, changes: Changes) -> Response {
  database.write(request, designer, (state, tx) => {
    http.json_of(200, apply_changes(edit state, edit tx, designer, id, changes))
  })
}

pub fn apply_changes(
  edit state: State,
  edit tx: Tx,
  designer: Staff<Text>,
  id: Str,
  changes: Changes,
) -> ColleagueView {
  moved_to = changes.department.map(typed => departments.name_to_store(state, designer, typed))
  current = error.found(state.colleagues.get(id))
  colleague = Colleague { department: moved_to else current.department }
  state.colleagues.put(id, colleague)
  match changes.has_left {
    some(true) => members.disable(edit tx, id, members.as_staff(designer), database)
    some(false) => members.enable(edit tx, id, members.as_staff(designer), database)
    none => {}
  }

  member = tx.members.get(id) else panic("a colleague's account is never removed")
  colleague_view(member, colleague)
}
