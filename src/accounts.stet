// Accounts. Nobody signs up: the forecast office adds each observer and forecaster.
import error
import json { Json }
import server/account { Password }
import server/http { Anyone, NoLimit, Request, Response, SignedIn, Staff }
import server/members { Member, Members }
import server/verbs { Verbs }
import ./state { database, office_role, State }

pub fn add_routes(edit router: http.Router<Text>) {
  router.read("GET /members", list_members)
  router.write("POST /logout", log_out)
  router.write("POST /members/:name/disable", disable_member)

  // These hash a password, so they get a longer time limit.
  router.with(members.slow, group => {
    group.write("POST /login", log_in)
    group.write("POST /members", add_member)
    group.write("PUT /me/password", change_password)
  })
}

// server/members limits the rate of this itself.
fn log_in(_: Anyone<NoLimit>, request: Request) -> Response {
  members.log_in_by_name(request, database)
}

fn log_out(caller: SignedIn<Text>, request: Request) -> Response {
  members.log_out(request, caller, database)
}

data NewMember is Json { name: Text, password: Text }

fn add_member(office: Staff<Text>, request: Request, new: NewMember) -> Response {
  password = members.hash_password(new.password, database)
  database.write(request, office, (_, tx) => {
    http.json_of(201, members.add_account(edit tx, new.name, password, database).to_member())
  })
}

data MemberList is Json { members: List<Member> }

fn list_members(_: Staff<Text>, request: Request) -> MemberList {
  people = database.members()
  request.compute(() => MemberList { members: people.list().items })
}

// The account is kept, so that its pits still show who dug them.
fn disable_member(office: Staff<Text>, request: Request, name: Str) -> Response {
  database.write(request, office, (state, tx) => {
    // `by_name` would miss a name with an @, which it takes for an unconfirmed email address.
    member = error.found(tx.members.any_by_name(name))

    // `as_staff` refuses every office account, since they all have the same role.
    is_older_office =
      member.role == office_role and was_made_before(state, tx.members, member.id, tx.user_id)
    permission = if is_older_office { members.allowed_by_app() } else { members.as_staff(office) }
    members.disable(edit tx, member.id, permission, database)
    http.empty(204)
  })
}

// Compares two office accounts. The order of `people` goes by the clock, which may have been wrong,
// so it only decides between those that are older than `state.office_ids`.
fn was_made_before(state: State, people: Members, id: Str, other_id: Str) -> Bool {
  unrecorded = people.list().items.map(it => it.id).filter(it => not state.office_ids.has(it))
  in_order = unrecorded + state.office_ids
  in_order.find(id) is some(at) and in_order[at + 1..].has(other_id)
}

data PasswordChange is Json { password: Password, new_password: Password }

fn change_password(caller: SignedIn<Text>, request: Request, change: PasswordChange) -> Response {
  members.new_password(
    request,
    caller,
    change.password,
    change.new_password,
    database,
    (_, member) => { http.json_of(200, member) },
  )
}
