// Is this the same pit?
part of state

// Whether these came from the same form, sent by the same member.
fn Pit.is_same_upload(self, other: Pit) -> Bool {
  claim result == are_one_upload(self, other)

  @is_twin_of(other)
    and @sent_visit() == other.sent_visit()
    and @photos.map(it => it.file.sha256) == other.photos.map(it => it.file.sha256)
}

fn Pit.is_twin_of(self, other: Pit) -> Bool {
  claim result == are_twins(self, other)

  @observer_id == other.observer_id
    and @report.visit.without_terrain() == other.report.visit.without_terrain()
    and @report.profile == other.report.profile
    and @report.tests == other.report.tests
    and @profile_file.sha256 == other.profile_file.sha256
}

fn Visit.without_terrain(self) -> Visit { Visit { ..self, elevation: none, aspect: none } }

// Returns the id and the row of a stored pit that this new one repeats, if there is one.
pub fn State.find_repeat(self, pit: Pit) -> (Text, Pit)? {
  claim if result is some((id, found)) {
    @pits.row(id) == found and is_repeat(pit, found)
  } else {
    every id: Text {
      if @pits.row(id) is some(other) { not is_repeat(pit, other) }
    }
  }

  // The stored pit may have got either value later. One that was sent just like this comes first.
  @find_upload(pit, FilledIn {})
    else @find_upload(pit, FilledIn { elevation: true })
    else @find_upload(pit, FilledIn { aspect: true })
    else @find_upload(pit, FilledIn { elevation: true, aspect: true })
}

// Finds a pit that was sent like this one, but without the values in `filled_in`, and has them now.
fn State.find_upload(self, pit: Pit, filled_in: FilledIn) -> (Text, Pit)? {
  claim if result is some((id, found)) {
    @pits.row(id) == found and is_repeat(pit, found)
  } else {
    every id: Text {
      if @pits.row(id) is some(other) and are_one_upload(other, Pit { ..pit, filled_in }) {
        not other.report.visit.has_terrain_of(pit.report.visit)
      }
    }
  }

  wanted = Pit { ..pit, filled_in }
  for row in @pits.all_with_key(it => it.upload, wanted.upload_key()) {
    stored = row.value()
    if stored.is_same_upload(wanted) and stored.report.visit.has_terrain_of(pit.report.visit) {
      return (row.key(), stored)
    }
  }

  none
}

// Returns the id and the row of a stored twin, if there is one. A pit that's stored itself has
// `own_id`.
pub fn State.find_twin(self, pit: Pit, own_id: Text? = none) -> (Text, Pit)? {
  claim if result is some((id, found)) {
    own_id != id and @pits.row(id) == found and are_twins(found, pit)
  } else {
    every id: Text {
      if own_id != id and @pits.row(id) is some(other) { not are_twins(other, pit) }
    }
  }

  for row in @pits.all_with_key(it => it.twin, pit.twin_key()) {
    if own_id != row.key() and row.value().is_twin_of(pit) { return (row.key(), row.value()) }
  }

  none
}

// ## The keys of the indexes that those searches use

// All that a member chooses about an upload. `files` are the hashes of the profile file, which
// stands for the layers and the depth, and then of the photos.
data Sent is Bytes { observer_id: Text, visit: Visit, tests: List<TestResult>, files: List<Text> }

// Only pits that are the same upload share this. Otherwise a member could store thousands under one
// key, and every write would wait while an upload was compared with each of them.
fn Pit.upload_key(self) -> [u8; 32] {
  files = [@profile_file.sha256] + @photos.map(it => it.file.sha256)
  sent = Sent { observer_id: @observer_id, visit: @sent_visit(), tests: @report.tests, files }
  sha256.sha256(bytes.encode(sent))
}

// Only twins share this. Older data may have any number of them, so it can't replace `upload_key`.
fn Pit.twin_key(self) -> [u8; 32] {
  (visit, files) = (@report.visit.without_terrain(), [@profile_file.sha256])
  sha256.sha256(bytes.encode(Sent {
    observer_id: @observer_id,
    visit,
    tests: @report.tests,
    files,
  }))
}

// ## The same relations, for claims

// They're one pit in the snow: the same member sent both, and they differ at most in their photos,
// their elevation and their aspect.
pub spec fn are_twins(a: Pit, b: Pit) -> Bool {
  visit = a.report.visit
  a.observer_id == b.observer_id
    and visit == Visit { ..b.report.visit, elevation: visit.elevation, aspect: visit.aspect }
    and a.report.profile == b.report.profile
    and a.report.tests == b.report.tests
    and a.profile_file.sha256 == b.profile_file.sha256
}

// The same member sent the same fields and files, in the same order. The time of arrival, the place
// where a file is kept and what was filled in later play no part.
spec fn are_one_upload(a: Pit, b: Pit) -> Bool {
  match_but_for_terrain(a, b) and a.sent_visit() == b.sent_visit()
}

// It's the same upload, except that it may give a value that has since been filled in.
pub spec fn is_repeat(pit: Pit, stored: Pit) -> Bool {
  (given, sent, now) = (pit.report.visit, stored.sent_visit(), stored.report.visit)
  match_but_for_terrain(pit, stored)
    and (given.elevation == sent.elevation or given.elevation == now.elevation)
    and (given.aspect == sent.aspect or given.aspect == now.aspect)
}

spec fn match_but_for_terrain(a: Pit, b: Pit) -> Bool {
  are_twins(a, b)
    and a.photos.size == b.photos.size
    and every at in 0..a.photos.size { a.photos[at].file.sha256 == b.photos[at].file.sha256 }
}
