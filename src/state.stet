// The stored data, and the rules that every change to it has to pass.
import server/attachments
import server/saved_state { Tx }
import server/store
import ./photo
import ./profile { Profile }
import ./stability { TestResult }

// The role of the forecast office's own account. Everyone else has role 0.
pub const office_role = 1

pub type SiteName = Text where 1 <= it.char_count() <= 120

pub type Degrees = Decimal(6)
pub type Latitude = Degrees where -90 <= it <= 90
pub type Longitude = Degrees where -180 <= it <= 180

// Where and when a pit was dug.
pub data Visit { site: SiteName, latitude: Latitude, longitude: Longitude, observed_at: Moment }

// What the observer found. Its failure layer is worked out when it's read, so it can't be stale.
pub data Report { visit: Visit, profile: Profile, tests: List<TestResult> }

pub data Photo { file: attachments.File, format: photo.Format }

// Its files are kept for as long as it is.
pub data Pit {
  observer_id: Text,
  received_at: Moment,
  report: Report,
  profile_file: attachments.File,
  photos: List<Photo>,
}

// A pit's id comes from `tx.new_id()`, so the table is in order of arrival.
pub type State { pub pits: store.Table<Text, Pit> = store.Table() }
pub State is store.Tables

pub const database = saved_state.Database<State>.new()

pub State is saved_state.Stored {
  keeps_members = true
  keeps_files = true

  fn rules(before: State, after: State, edit tx: Tx) {
    State { pits } = after  // A new table won't compile until it's listed here.

    by_sender = pits.all_new_values(before.pits, pit => pit.observer_id, id => id == tx.user_id)
    tx.guard_rule("a pit's observer is the member who sent it", by_sender)

    never_edited = pits.all_changes(before.pits, (_, was, now) => was is none or now is none)
    tx.guard_rule("a stored pit is never edited", never_edited)
  }
}
