// These tests break each rule in `State.rules` on purpose, since the routes never do.
import ./samples { layers_in }

fn pit_by(observer_id: Str) -> Pit {
  visit = Visit { site: "Bowl", latitude: 46.8, longitude: 9.8, observed_at: Moment.epoch() }
  report = Report(visit, Profile(10, layers_in("0,10,F,PP,1")), [])
  Pit {
    observer_id,
    received_at: Moment.epoch(),
    report,
    profile_file: attachments.fake_file(),
    photos: [],
  }
}

// Returns whether the rules let `user_id` make this edit, when Ann has stored the pit "first".
fn is_allowed(user_id: Str, make_edit: fn(edit State)) -> Bool {
  is_allowed_on(pit_by("ann"), user_id, make_edit)
}

fn is_allowed_on(first: Pit, user_id: Str, make_edit: fn(edit State)) -> Bool {
  var before = State {}
  before.pits.insert("first", first)
  var after = copy before, tx = saved_state.fake_tx(user_id, Moment.epoch())
  make_edit(edit after)
  saved_state.run_rules(before, after, edit tx)
  tx.broken_rule is none
}

test "a pit's observer is the member who sent it" {
  expect is_allowed("bo", state => state.pits.insert("second", pit_by("bo")))
  expect not is_allowed("bo", state => state.pits.insert("second", pit_by("ann")))
}

fn edit_first(edit state: State, make_edit: fn(edit Pit)) {
  expect state.pits.update("first", make_edit)
}

test "an edit only fills in what a pit lacks" {
  expect is_allowed("ann", state => edit_first(edit state, pit => pit.fill_in(2_500, :north)))
  expect not is_allowed("ann", state => edit_first(edit state, pit => {
    if each(false, true) { pit.fill_in(2_500, none) }
    match each(0..5) {
      0 => pit.report.visit.site = "Ridge"
      1 => pit.received_at += 1h
      2 => pit.report = Report(pit.report.visit, Profile(10, layers_in("0,10,P,RG,1")), [])
      3 => pit.profile_file = attachments.fake_file("new")
      else => pit.report.visit.aspect = :north  // as if it had been in the upload
    }
  }))
}

test "no edit replaces or clears a value, whether it was sent or filled in" {
  var first = pit_by("ann")
  first.fill_in(2_500, :north)
  if each(false, true) { first.filled_in = FilledIn {} }

  expect not is_allowed_on(first, "ann", state => edit_first(edit state, pit => {
    match each(0..4) {
      0 => pit.report.visit.elevation = 2_400
      1 => pit.report.visit.elevation = none
      2 => pit.report.visit.aspect = :south
      else => pit.report.visit.aspect = none
    }
  }))
}

test "only its observer or the office edits or removes a pit" {
  expect is_allowed("ann", state => state.pits.remove("first"))
  other = each("bo", "")
  expect not is_allowed(other, state => state.pits.remove("first"))
  expect not is_allowed(other, state => edit_first(edit state, pit => pit.fill_in(2_500, none)))
}

test "a pit that's been filled in is still the same upload" {
  expect not is_allowed("ann", state => {
    edit_first(edit state, pit => pit.fill_in(2_500, :north))
    state.pits.insert("second", pit_by("ann"))
  })
}

test "a pit is stored only once, whatever its photos, elevation and aspect" {
  var again = Pit { ..pit_by("ann"), received_at: Moment.epoch() + 1h }
  if each(false, true) { again.report.visit.elevation = 2_500 }
  if each(false, true) { again.report.visit.aspect = :north }
  if each(false, true) {
    again.photos.push(Photo { file: attachments.fake_file("wall"), format: :jpeg })
  }

  expect not is_allowed("ann", state => state.pits.insert(each("earlier", "second"), again))
  expect not is_allowed("bo", state => {
    state.pits.insert("second", pit_by("bo"))
    state.pits.insert("third", pit_by("bo"))
  })
}

test "a pit that differs in another field, or in its profile file, is another pit" {
  var other = pit_by("ann")
  match each(0..2) {
    0 => other.report.visit.site = "Ridge"
    else => other.profile_file = attachments.fake_file("the same layers, with notes")
  }

  expect is_allowed("ann", state => state.pits.insert("second", other))
}

// `add_to_change` adds 1 after a change to the pits, so this takes 1 away first.
test "each change to the pits raises the revision" {
  expect is_allowed("ann", _ => {})
  expect not is_allowed("ann", state => {
    state.revision -= 1
    match each(0..3) {
      0 => state.pits.remove("first")
      1 => state.pits.insert("second", Pit {
        ..pit_by("ann"),
        profile_file: attachments.fake_file("new"),
      })
      else => {}
    }
  })
}
