// How the office adds, lists and disables accounts.
import tasks
import server/scenarios { anonymous, move_clock, TestClient }
import /src/main { with_server }
import ./support/forms { hoar_pit, send }
import ./support/pages { sites_on_map }
import ./support/people { add_member, disable, log_in, new_member, restart_with_office, try_login }
import ./support/replies { path_of }

test "only the office adds and disables members" with scenarios {
  with_server(() => {
    (office, ann, bo) = (log_in("office"), new_member("ann"), new_member("bo"))
    expect add_member(anonymous(), "eve").status() == 401
    expect add_member(ann, "eve").status() == 403
    expect add_member(office, "ann").status() == 409

    expect disable(bo, "ann") == 403
    expect send(ann).status() == 201
    expect disable(office, "ann") == 204
    expect send(ann).status() == 401
    expect disable(office, "eve") == 404
  })
}

test "the office can disable a member whose name is an email address, or looks like one"
    with scenarios {
  with_server(() => {
    name = each("ann@example.com", "ann@hut", "ann @ hut")
    ann = new_member(name)
    expect ann.get("/pits").status() == 200

    expect disable(log_in("office"), name) == 204
    expect ann.get("/pits").status() == 401 and send(ann).status() == 401
  })
}

test "a disabled member's pit is kept under their name, which can't be added again" with scenarios {
  with_server(() => {
    (ann, bo, office) = (new_member("ann"), new_member("bo"), log_in("office"))
    path = path_of(send(bo, hoar_pit))
    expect disable(office, "bo") == 204
    expect ann.get(path).text_at("observer") == "bo"
    expect sites_on_map(ann, "/") == ["A"] and ann.get("/").contains("<td>bo</td>")

    expect office.patch(path, `{"aspect":"N"}`).status() == 200
    expect office.delete(path).status() == 204
    expect add_member(office, "bo").status() == 409
  })
}

test "the office lists every account, oldest first, and can shut out one that a thief added"
    with scenarios {
  with_server(() => {
    office = log_in("office")
    (ann, bo) = (add_member(office, "ann").body, add_member(office, "bo").body)
    listed = office.get("/members")
    expect listed.status() == 200 and listed.text_at("members.0.name") == "office"
    expect listed.body == "\{\"members\":[{listed.json_at("members.0")},{ann},{bo}]}"
    expect not ["password", "argon", `"shut":true`].any(text => listed.contains(text))
    expect log_in("ann").get("/members").status() == 403
    expect anonymous().get("/members").status() == 401

    expect disable(office, "bo") == 204
    expect office.get("/members").body
      == listed.body.replace(bo, bo.replace(`"shut":false`, `"shut":true`))
  })
}

// ## A new office account

test "a new office account shuts out the old one for good" with scenarios {
  with_server(() => {
    office = log_in("office")
    restart_with_office("office2")
    office2 = log_in("office2")
    expect disable(office, "office2") == 403 and disable(office2, "office2") == 403
    expect disable(office2, "office") == 204
    expect office.get("/pits").status() == 401

    restart_with_office(each("office", "OFFICE"))
    expect try_login("office").status() == 403
    expect try_login("OFFICE").status() == 401  // The password in the settings isn't taken either.
    expect add_member(office, "eve").status() == 401
    expect add_member(office2, "ann").status() == 201
  })
}

test "an office account is the later one even if the clock was behind when it was made"
    with scenarios {
  with_server(() => {
    move_clock(-48h)
    restart_with_office("office2")
    expect disable(log_in("office"), "office2") == 403
    expect disable(log_in("office2"), "office") == 204
  })
}

test "office accounts that disable each other at once leave the newest at work" with scenarios {
  with_server(() => {
    restart_with_office("office2")
    restart_with_office("office3")
    (first, second, third) = (log_in("office"), log_in("office2"), log_in("office3"))
    (up, down, middle) = simulate(only: [], () => {
      tasks.all(
        () => disable(second, "office3"),
        () => disable(third, "office2"),
        () => disable(second, "office"),
      )
    })

    // The second is refused with 401 once it's disabled, or with 403 if its request had begun.
    expect down == 204 and up is 401 | 403 and middle is 204 | 401 | 403
    expect first.get("/pits").status() == if middle == 204 { 401 } else { 200 }
    expect second.get("/pits").status() == 401 and add_member(third, "ann").status() == 201
  })
}

// ## Against a plain list

// Any of these may be made an office account or a plain member. `office` is always the first made.
type Login = office | hq | ann | zed

type AccountAction =
  | restart(office: Login, sets_clock_back: Bool)
  | add(by: u8, name: Login)
  | disable(by: u8, whom: u8)

type AccountActions = List<AccountAction> where it.size <= 16

// `setbacks` is how often the clock had been set back when it was made.
data ModelAccount {
  name: Text,
  client: TestClient,
  is_office: Bool,
  setbacks: Int,
  is_disabled: Bool = false,
}

fn model_account(name: Str, is_office: Bool, setbacks: Int) -> ModelAccount {
  ModelAccount { name, client: log_in(name), is_office, setbacks }
}

// The status with which this account is refused the office's routes, if it is.
fn ModelAccount.refusal(self) -> Int? {
  if @is_disabled { 401 } else if not @is_office { 403 } else { none }
}

fn expect_members(caller: ModelAccount, model: [ModelAccount]) {
  reply = caller.client.get("/members")
  expect reply.status() == (caller.refusal() else 200)
  if reply.status() != 200 { return }

  expect reply.int_at("members.size") == model.size
  for at, account in model.sorted_by(it => -it.setbacks) {
    expect reply.text_at("members.{at}.name") == account.name
    expect reply.int_at("members.{at}.role") == if account.is_office { 1 } else { 0 }
    expect reply.json_at("members.{at}.shut") == "{account.is_disabled}"
  }
}

test "who may disable whom, and the list of members, agree with a plain list of accounts" (
  actions: AccountActions,
) with scenarios {
  set_time_limit(5m)
  with_server(() => {
    // in the order they were made
    var model: List<ModelAccount> = [model_account("office", true, 0)]
    var setbacks = 0
    for action in actions {
      match action {
        :restart(login, sets_clock_back) => {
          if sets_clock_back {
            move_clock(-48h)
            setbacks += 1
          }

          restart_with_office(login.name)
          if not model.any(it => it.name == login.name) {
            model.push(model_account(login.name, true, setbacks))
          }
        }
        :add(by, login) => {
          caller = model[Int(by) % model.size]
          expected = caller.refusal()
            else if model.any(it => it.name == login.name) { 409 } else { 201 }
          expect add_member(caller.client, login.name).status() == expected
          if expected == 201 { model.push(model_account(login.name, false, setbacks)) }
        }
        :disable(by, whom) => {
          (from, to) = (Int(by) % model.size, Int(whom) % model.size)
          expected = model[from].refusal()
            else if model[to].is_office and to >= from { 403 } else { 204 }
          expect disable(model[from].client, model[to].name) == expected
          if expected == 204 { model[to].is_disabled = true }
        }
      }

      for account in model {
        expect account.client.get("/pits").status() == if account.is_disabled { 401 } else { 200 }
        expect_members(account, model)
      }
    }

    for account in model {
      expect try_login(account.name).status() == if account.is_disabled { 403 } else { 200 }
    }
  })
}
