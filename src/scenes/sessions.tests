// How a session begins and ends.
import tasks
import server/scenarios { anonymous, power_loss, start, stored_rows, TestClient, wait }
import /src/main { with_server }
import ./support/forms { send, send_five_pits }
import ./support/pages { is_login_form, open_map }
import ./support/people { disable, log_in, new_member, try_login }

// ## Logging in on the page

test "a stranger gets the login form alone, whatever the filter" with scenarios {
  with_server(() => {
    _ = send_five_pits()
    page = anonymous().get(each("/?since=2027-01-01", "/?aspect=up"))
    expect page.status() == 200 and is_login_form(page, "")
    expect page.body == anonymous().get("/").body and page.body.count("<form") == 1
  })
}

test "a disabled member who logs in on the page is told so, on the form" with scenarios {
  with_server(() => {
    _ = new_member("ann")
    expect disable(log_in("office"), "ann") == 204

    var browser = anonymous().with_cookies()
    right = browser.post("/map/login", "name=ann&password=ann+password")
    expect right.status() == 403 and is_login_form(right, "This account is disabled.")
    expect browser.get("/map/pits").status() == 401

    wrong = browser.post("/map/login", "name=ann&password=guess")
    expect wrong.status() == 401 and is_login_form(wrong, "Wrong name or password.")

    by_api = try_login("ann")
    expect by_api.status() == 403 and by_api.text_at("error") == "shut_out"
  })
}

test "a name that nobody could have gets the form too" with scenarios {
  with_server(() => {
    reply =
      anonymous().post("/map/login", "name={each("+", "a".repeat(1_025))}&password=guess", :form)
    expect reply.status() == 400 and is_login_form(reply, "Wrong name or password.")
  })
}

// What someone may type in one of the form's fields.
type Typed = right | spaces | long_paste | other(Text)

fn Typed.in_form(self, right: Str) -> Text {
  match self {
    :right => right.percent_encode()
    :spaces => "++"
    :long_paste => "a".repeat(5_000)
    :other(text) => text.percent_encode()
  }
}

test "whatever is typed, the page logs in or gives the form, with the status that the API gives" (
  name: Typed,
  password: Typed,
  is_disabled: Bool,
) with scenarios {
  set_time_limit(120s)
  with_server(() => {
    _ = new_member("ann")
    if is_disabled { expect disable(log_in("office"), "ann") == 204 }

    form = "name={name.in_form("ann")}&password={password.in_form("ann password")}"
    status = anonymous().post("/login", form, :form).status()
    reply = anonymous().post("/map/login", form, :form)
    if status == 200 {
      expect reply.status() == 303 and reply.contains("set-cookie")
    } else {
      problem = if status == 403 { "This account is disabled." } else { "Wrong name or password." }
      expect reply.status() == status and is_login_form(reply, problem)
    }
  })
}

// ## Ending a session

test "a member can replace the password that the office gave them" with scenarios {
  with_server(() => {
    change = `{"password":"ann password","new_password":"only mine now"}`
    expect new_member("ann").put("/me/password", change).status() == 200
    expect anonymous().post("/login", "name=ann&password=ann+password", :form).status() == 401
    expect anonymous().post("/login", "name=ann&password=only+mine+now", :form).status() == 200
  })
}

// A TestClient goes on sending its cookie after it's been cleared, as someone who copied it would.
test "logging out ends that session for good, and no other" with scenarios {
  with_server(() => {
    (laptop, phone) = (new_member("ann"), log_in("ann"))
    expect laptop.get("/pits").status() == 200
    expect laptop.post("/logout", "").status() == 204
    if each(false, true) {
      power_loss()
      start([])
    }

    expect laptop.get("/pits").status() == 401 and send(laptop).status() == 401
    expect laptop.get("/").contains("Log in")
    expect send(phone).status() == 201
  })
}

test "a member's 21st login ends their first session, and no other" with scenarios {
  with_server(() => {
    first = new_member("bo")
    others = List.filled_by(20, _ => log_in("bo"))
    expect first.get("/pits").status() == 401
    for other in others { expect other.get("/pits").status() == 200 }
  })
}

type Ending = logout | new_password | disabled

fn end_session(ann: TestClient, ending: Ending) {
  match ending {
    :logout => expect ann.post("/logout", "").status() == 204
    :new_password => {
      change = `{"password":"ann password","new_password":"only mine now"}`
      expect log_in("ann").put("/me/password", change).status() == 200
    }
    :disabled => expect disable(log_in("office"), "ann") == 204
  }
}

test "when a session ends, so do its live updates" with scenarios {
  with_server(() => {
    ann = new_member("ann")
    live = open_map(ann)

    end_session(ann, each(Ending.all))
    expect live.next(31s).is_closed()
    expect ann.get("/updates").status() == 401 and ann.get("/map/pits").status() == 401
  })
}

test "an upload isn't stored if its session ends while it's on its way" with scenarios {
  with_server(() => {
    (ann, ending) = (new_member("ann"), each(Ending.all))
    (reply, _) = tasks.all(
      () => send(ann.with_slow_body(20s)),
      () => {
        wait(5s)
        end_session(ann, ending)
      },
    )

    expect reply.status() == 401 and stored_rows("pits").is_empty()
  })
}
