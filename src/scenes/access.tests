// These try every route, as every kind of caller.
import server/access_test { Customer }
import server/request_search
import server/scenarios { anonymous }
import server/two_worlds
import /src/main { with_server }
import ./support/forms { jpeg, PitForm, send }
import ./support/people { disable, log_in, new_member }
import ./support/replies { path_of }

// Everyone works for one range, so the members share all pits.
fn set_up_members(name: Str) -> Customer {
  (observer, spare) = (new_member(name), new_member("{name}-spare"))
  added = send(observer, PitForm { site: "{name}'s bowl", photos: [jpeg(name)] })
  _ = observer.patch(path_of(added), `{"aspect":"N"}`)
  _ = observer.get("/summary?since=2027-01-01")
  Customer { people: [observer, spare], staff: [log_in("office")], staff_only: ["/members/*"] }
}

test "a stranger sees no pit, and only the office manages members" with scenarios {
  set_time_limit(5m)
  access_test.run(with_server, set_up_members, [
    :shared("/pits/*"),
    :shared("/summary"),
    :shared("/updates"),
    :shared("/map/pits"),
    :shared("/map.js"),
    :shared("/map.css"),
    :shared("/"),
  ])
}

test "neither a stranger nor a disabled member can tell that a pit was sent" with scenarios {
  set_time_limit(5m)
  two_worlds.run(with_server, worlds => {
    (ann, bo) = (new_member("ann"), new_member("bo"))
    expect disable(log_in("office"), "bo") == 204
    _ = worlds.secretly(owner: ann, outsiders: [bo, anonymous()], () => send(ann, PitForm {
      photos: [jpeg("wall")],
    }))
  })
}

test "no sequence of requests breaks a rule" (seed: request_search.Seed) with scenarios {
  set_time_limit(5m)
  request_search.run(with_server, seed, set_up_members)
}
