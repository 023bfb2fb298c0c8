// The stored data, and the rules that every change to it has to pass.
part same_pit

import bytes { Bytes }
import sha256
import server/attachments
import server/saved_state { Tx }
import server/store
import ./coordinates { Latitude, Longitude }
import ./failure_layer { Finding }
import ./photo
import ./profile { PitDepth, Profile }
import ./stability { TestResult }
import ./terrain { Aspect, Elevation }

// The role of the forecast office's own account. Everyone else has role 0.
pub const office_role = 1

pub type SiteName = Text where 1 <= it.char_count() <= 120

// Where and when a pit was dug.
pub data Visit {
  site: SiteName,
  latitude: Latitude,
  longitude: Longitude,
  observed_at: Moment,
  elevation: Elevation? = none,
  aspect: Aspect? = none,
}

// Whether it has `other`'s elevation and aspect, where `other` has them.
fn Visit.has_terrain_of(self, other: Visit) -> Bool {
  (other.elevation is none or @elevation == other.elevation)
    and (other.aspect is none or @aspect == other.aspect)
}

// What the observer found. Its failure layer is worked out when it's read, so it can't be stale.
pub type Report {
  pub visit: Visit,
  pub readonly profile: Profile,
  pub readonly tests: List<TestResult>,
}
  // A fracture below the floor would touch no layer, and so count for nothing.
  claim break_within(@profile.depth, @tests)

pub Report is store.Row

pub fn Report.new(
  take visit: Visit,
  take profile: Profile,
  take tests: List<TestResult>,
) -> Report {
  proved require break_within(profile.depth, tests)

  Report { visit, profile, tests }
}

// Returns none if no layer shows any sign of weakness.
pub fn Report.failure_layer(self) -> Finding? {
  failure_layer.find(@profile, stability.fractures_of(@tests))
}

// Whether any test broke the snow.
pub fn Report.broke(self) -> Bool { @tests.any(test => test is :broke(_)) }

pub spec fn has_broken(report: Report) -> Bool {
  any test in report.tests { test is :broke(_) }
}

pub spec fn break_within(depth: PitDepth, tests: [TestResult]) -> Bool {
  every test in tests {
    if test is :broke(fracture) { fracture.depth <= depth }
  }
}

pub data Photo { file: attachments.File, format: photo.Format }

// Which of a visit's values weren't in the upload, and were filled in later.
pub data FilledIn { elevation: Bool = false, aspect: Bool = false }

// Its files are kept for as long as it is.
pub data Pit {
  observer_id: Text,
  received_at: Moment,
  report: Report,
  profile_file: attachments.File,
  photos: List<Photo>,
  filled_in: FilledIn = FilledIn {},
}

pub fn Pit.may_be_changed_by(self, tx: Tx) -> Bool {
  @observer_id == tx.user_id or tx.role >= office_role
}

// Takes each of these values that it lacks, and keeps those that it has.
pub fn Pit.fill_in(edit self, elevation: Elevation?, aspect: Aspect?) {
  if @report.visit.elevation is none and elevation is not none {
    @report.visit.elevation = elevation
    @filled_in.elevation = true
  }

  if @report.visit.aspect is none and aspect is not none {
    @report.visit.aspect = aspect
    @filled_in.aspect = true
  }
}

// Its visit as the upload gave it. Two uploads are compared by this, which filling in never
// changes.
fn Pit.sent_visit(self) -> Visit {
  visit = @report.visit
  Visit {
    ..visit,
    elevation: if @filled_in.elevation { none } else { visit.elevation },
    aspect: if @filled_in.aspect { none } else { visit.aspect },
  }
}

fn Pit.as_sent(self) -> Pit {
  var pit = Pit { ..self, filled_in: FilledIn {} }
  pit.report.visit = @sent_visit()
  pit
}

// Whether it's `earlier`, with nothing changed but an elevation or an aspect that `earlier` lacks.
fn Pit.only_adds_to(self, earlier: Pit) -> Bool {
  // The harm: an edit replaces a value, or changes something else that the pit is known by.
  claim if result {
    (was, now) = (earlier.report.visit, @report.visit)
    (if was.elevation is some(elevation) { now.elevation == elevation })
      and (if was.aspect is some(aspect) { now.aspect == aspect })
      and now == Visit { ..was, elevation: now.elevation, aspect: now.aspect }
      and @received_at == earlier.received_at
      and are_same_upload(self, earlier)
  }

  @report.visit.has_terrain_of(earlier.report.visit) and @as_sent() == earlier.as_sent()
}

pub data PitIndexes {
  upload: store.Index<[u8; 32]>,
  twin: store.Index<[u8; 32]>,
  dug: store.Index<Moment>,
}

pub PitIndexes is store.Indexes<Text, Pit> {
  fn add_keys(edit self, _id: Text, pit: Pit) {
    @upload.add(pit.upload_key())
    @twin.add(pit.twin_key())
    @dug.add(pit.report.visit.observed_at)
  }
}

// A pit's id comes from `tx.new_id()`, so the table is in order of arrival.
pub type State {
  pub pits: store.Table<Text, Pit, store.InMemory, PitIndexes> = store.Table(),
  // This rises with each change to the pits, which is how an open map learns of it.
  pub readonly revision: Int = 0,
  // The office's accounts, in the order that they were made. It lacks any from before it was kept.
  pub readonly office_ids: List<Text> = [],
}

pub State is store.Tables

pub fn State.add_office(edit self, id: Str) { @office_ids.push(id) }

pub const database = saved_state.Database<State>.new()

pub State is saved_state.Stored {
  keeps_members = true
  keeps_files = true

  fn add_to_change(before: State, edit after: State, edit _tx: Tx) {
    is_unchanged = after.pits.all_changes(before.pits, (_, _, _) => false)
    if not is_unchanged { after.revision += 1 }
  }

  fn rules(before: State, after: State, edit tx: Tx) {
    // A new table won't compile until it's listed here.
    State { pits, revision, office_ids: _ } = after

    by_sender = pits.all_new_values(before.pits, pit => pit.observer_id, id => id == tx.user_id)
    kept_by_sender = tx.keeps_rule("a pit's observer is the member who sent it", by_sender)
    proved require kept_by_sender

    only_filled = pits.all_changes(before.pits, (_, was, now) => {
      if was is some(earlier) and now is some(pit) { pit.only_adds_to(earlier) } else { true }
    })

    kept_only_filled = tx.keeps_rule("an edit only fills in what a pit lacks", only_filled)
    proved require kept_only_filled

    by_owner =
      pits.all_old_rows(before.pits, pit => pit.observer_id == tx.user_id or tx.role >= office_role)
    kept_by_owner =
      tx.keeps_rule("only its observer or the office edits or removes a pit", by_owner)
    proved require kept_by_owner

    // An edit can't make a twin, since it leaves what was sent as it was. Twins that are older than
    // this rule may still be filled in.
    no_twins = pits.all_changes(before.pits, (id, was, now) => {
      not (was is none and now is some(pit) and after.find_twin(pit, id) is not none)
    })

    kept_no_twins = tx.keeps_rule("a pit is stored only once", no_twins)
    proved require kept_no_twins

    // If it could fall, it might come back to the number that a map last saw.
    is_announced = revision > before.revision
      or (revision == before.revision and pits.all_changes(before.pits, (_, _, _) => false))
    kept_announced = tx.keeps_rule("each change to the pits raises the revision", is_announced)
    proved require kept_announced
  }
}
