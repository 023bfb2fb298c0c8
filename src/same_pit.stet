// Tells whether an upload is a pit that's already stored. Two pits can be alike in three ways, each
// narrower than the one before:
//
// - Twins are one pit in the snow. The same member sent both, and they differ at most in their
//   photos, their elevation and their aspect. The store refuses a second twin.
// - A repeat is a twin with the same photos, whose elevation and aspect are each as they were first
//   sent, or as they've been filled in since. It's answered with the stored pit.
// - The same upload is a repeat whose elevation and aspect are both as they were first sent.
//
// The time of arrival and the place where a file is kept play no part in any of them.
part of state

fn Pit.is_twin_of(self, other: Pit) -> Bool {
  claim result == are_twins(self, other)

  @observer_id == other.observer_id
    and @report.visit.without_terrain() == other.report.visit.without_terrain()
    and @report.profile == other.report.profile
    and @report.tests == other.report.tests
    and @profile_file.sha256 == other.profile_file.sha256
}

fn Pit.is_same_upload_as(self, other: Pit) -> Bool {
  claim result == are_same_upload(self, other)

  @is_twin_of(other)
    and @sent_visit() == other.sent_visit()
    and @photos.map(it => it.file.sha256) == other.photos.map(it => it.file.sha256)
}

fn Visit.without_terrain(self) -> Visit { Visit { ..self, elevation: none, aspect: none } }

// ## The searches

// Returns the id and the row of a stored pit that this new one repeats, if there is one.
pub fn State.find_repeat(self, pit: Pit) -> (Text, Pit)? {
  claim if result is some((id, found)) {
    @pits.row(id) == found and is_repeat(pit, found)
  } else {
    every id: Text {
      if @pits.row(id) is some(other) { not is_repeat(pit, other) }
    }
  }

  // The stored pit may have got either value later. One that was sent just like this comes first.
  @find_upload(pit, FilledIn {})
    else @find_upload(pit, FilledIn { elevation: true })
    else @find_upload(pit, FilledIn { aspect: true })
    else @find_upload(pit, FilledIn { elevation: true, aspect: true })
}

// Finds a pit that was sent like this one, but without the values in `filled_in`, and has them now.
fn State.find_upload(self, pit: Pit, filled_in: FilledIn) -> (Text, Pit)? {
  claim if result is some((id, found)) {
    @pits.row(id) == found and is_repeat(pit, found)
  } else {
    every id: Text {
      if @pits.row(id) is some(other) and are_same_upload(other, Pit { ..pit, filled_in }) {
        not other.report.visit.has_terrain_of(pit.report.visit)
      }
    }
  }

  // A stored pit is indexed as it was sent. Marking this one's values as filled in leaves them out
  // of its `sent_visit`, so it gets the key of an upload that lacked them. `has_terrain_of` then
  // checks that the stored pit has since been given those very values.
  first_sent = Pit { ..pit, filled_in }
  for row in @pits.all_with_key(it => it.upload, first_sent.upload_key()) {
    stored = row.value()
    if stored.is_same_upload_as(first_sent)
        and stored.report.visit.has_terrain_of(pit.report.visit) {
      return (row.key(), stored)
    }
  }

  none
}

// Returns the id and the row of a stored twin, if there is one. A pit that's stored itself has
// `own_id`.
pub fn State.find_twin(self, pit: Pit, own_id: Text? = none) -> (Text, Pit)? {
  claim if result is some((id, found)) {
    own_id != id and @pits.row(id) == found and are_twins(found, pit)
  } else {
    every id: Text {
      if own_id != id and @pits.row(id) is some(other) { not are_twins(other, pit) }
    }
  }

  for row in @pits.all_with_key(it => it.twin, pit.twin_key()) {
    if own_id != row.key() and row.value().is_twin_of(pit) { return (row.key(), row.value()) }
  }

  none
}

// ## The keys of the indexes that those searches use

// Only pits that are the same upload share this. Otherwise a member could store thousands under one
// key, and every write would wait while an upload was compared with each of them.
fn Pit.upload_key(self) -> [u8; 32] { @key_with(@sent_visit(), @photos) }

// Only twins share this. Older data may have any number of them, so it can't replace `upload_key`.
fn Pit.twin_key(self) -> [u8; 32] { @key_with(@report.visit.without_terrain(), []) }

// Hashes this visit and these photos, with the rest of what the member chose about the upload.
fn Pit.key_with(self, take visit: Visit, photos: [Photo]) -> [u8; 32] {
  files = [@profile_file.sha256] + photos.map(it => it.file.sha256)
  parts = KeyParts { observer_id: @observer_id, visit, tests: @report.tests, files }
  sha256.sha256(bytes.encode(parts))
}

// `files` are the hashes of the profile file, which stands for the layers and the depth, and then
// of any photos.
data KeyParts is Bytes {
  observer_id: Text,
  visit: Visit,
  tests: List<TestResult>,
  files: List<Text>,
}

// ## The three ways of being alike, for claims

pub spec fn are_twins(a: Pit, b: Pit) -> Bool {
  visit = a.report.visit
  a.observer_id == b.observer_id
    and visit == Visit { ..b.report.visit, elevation: visit.elevation, aspect: visit.aspect }
    and a.report.profile == b.report.profile
    and a.report.tests == b.report.tests
    and a.profile_file.sha256 == b.profile_file.sha256
}

pub spec fn is_repeat(pit: Pit, stored: Pit) -> Bool {
  (given, sent, now) = (pit.report.visit, stored.sent_visit(), stored.report.visit)
  are_twins(pit, stored)
    and have_same_photos(pit, stored)
    and (given.elevation == sent.elevation or given.elevation == now.elevation)
    and (given.aspect == sent.aspect or given.aspect == now.aspect)
}

spec fn are_same_upload(a: Pit, b: Pit) -> Bool {
  are_twins(a, b) and have_same_photos(a, b) and a.sent_visit() == b.sent_visit()
}

// They're in the same order too.
spec fn have_same_photos(a: Pit, b: Pit) -> Bool {
  a.photos.size == b.photos.size
    and every at in 0..a.photos.size { a.photos[at].file.sha256 == b.photos[at].file.sha256 }
}
