// The search for a repeat or a twin, which every other write waits for.
import ./samples { layers_in }

test "it doesn't go through a member's pits that differ only in a photo" {
  var state = State {}, pit = pit_by("ann")
  for number in 0..100 {
    pit.photos = [Photo { file: attachments.fake_file("wall {number}"), format: :jpeg }]
    state.pits.insert("pit {number}", pit)
  }

  expect state.pits.count_by(it => it.upload, pit.upload_key()) == 1
}

// Everything that a member chooses about an upload. Each has few values, so that they often match.
type Pick = Int where 0 <= it <= 2
type Picks = List<Pick> where it.size <= 3

data Choices {
  observer: Pick,
  site: Pick,
  latitude: Pick,
  longitude: Pick,
  hour: Pick,
  elevation: Pick?,
  aspect: Pick?,
  profile_file: Pick,
  tests: Picks,
  photos: Picks,
}

fn Choices.pit(self, received_at: Moment) -> Pit {
  visit = Visit {
    site: ["Bowl", "Bowl 1", "1"][@site],
    latitude: [Latitude(1), 11, -1][@latitude],
    longitude: [Longitude(1), 11, -1][@longitude],
    observed_at: Moment.epoch() + 1h * @hour,
    elevation: @elevation,
    aspect: @aspect.map(pick => Aspect.all[pick]),
  }

  tests =
    @tests.map(pick => stability.parse(["CTN", "CT5@3", "CT5@4"][pick]) else panic("a bad code"))
  Pit {
    observer_id: "member {@observer}",
    received_at,
    report: Report(visit, Profile(10, layers_in("0,10,F,PP,1")), tests),
    profile_file: attachments.fake_file("file {@profile_file}"),
    photos: @photos.map(pick => Photo {
      file: attachments.fake_file("file {pick}"),
      format: :jpeg,
    }),
  }
}

test "it reads a stored pit just when that's the same upload, or a twin" (
  first: Choices,
  other: Choices,
) {
  second = each(
    first,
    other,
    Choices { ..first, observer: other.observer },
    Choices { ..first, site: other.site },
    Choices { ..first, latitude: other.latitude },
    Choices { ..first, longitude: other.longitude },
    Choices { ..first, hour: other.hour },
    Choices { ..first, elevation: other.elevation },
    Choices { ..first, aspect: other.aspect },
    Choices { ..first, profile_file: other.profile_file },
    Choices { ..first, tests: other.tests },
    Choices { ..first, photos: other.photos },
  )

  var state = State {}
  state.pits.insert("first", first.pit(Moment.epoch()))
  pit = second.pit(Moment.epoch() + 1h)
  expect state.pits.count_by(it => it.upload, pit.upload_key())
    == if first == second { 1 } else { 0 }

  are_one_pit = first
    == Choices { ..second, elevation: first.elevation, aspect: first.aspect, photos: first.photos }
  expect state.pits.count_by(it => it.twin, pit.twin_key()) == if are_one_pit { 1 } else { 0 }
  expect (state.find_twin(pit) is some(("first", _))) == are_one_pit
}
