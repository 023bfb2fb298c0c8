// Picks out the stored pits that the list or the map's page shows, under a filter.
import server/members { Members }
import ./cursor
import ./filter { Filter, is_match }
import ./state { State }
import ./summary { Bands, counts_the_matches, Summary }
import ./views { Listing, PitView, shows_pit }

// The matches that arrived last come first. With `last_seen`, it has only those from before that
// pit.
pub fn listing(
  state: State,
  people: Members,
  filter: Filter,
  last_seen: Text?,
  limit: Int,
) -> Listing {
  claim shows_matches(result.pits, state, filter)

  // The store's own cursors aren't used, since it takes a damaged one for the first page. So the
  // walk begins at `last_seen`, the store is asked for the first page of that walk, and its `next`
  // only tells whether more matches follow.
  page = state.pits.all().before(last_seen).reversed().page<Text>("", limit, (id, pit) => {
    if filter.matches(pit.report) { Text(id) } else { none }
  })

  next = if page.next is none { none } else { page.items.last().map(id => cursor.after(id)) }
  Listing { pits: pit_views(state, people, page.items), next }
}

// All that the map's page shows. It has a summary if the filter has `since`.
pub data Overview { map: LastDug, summary: Summary? }

// What the map shows. `is_all` is false if some matches were left out.
pub data LastDug { pits: List<PitView>, is_all: Bool }

pub fn overview(
  state: State,
  people: Members,
  filter: Filter,
  bands: Bands,
  limit: Size,
) -> Overview {
  claim is_overview(result, state, filter, bands, limit)

  Overview {
    map: last_dug(state, people, filter, limit),
    summary: filter.since.map(_ => Summary(state, filter, bands)),
  }
}

fn last_dug(state: State, people: Members, filter: Filter, limit: Size) -> LastDug {
  claim shows_last_dug(result.pits, state, filter, limit)

  ids = filter.last_dug(state, limit + 1)  // The extra one tells whether any are left out.
  LastDug { pits: pit_views(state, people, ids.first_items(limit)), is_all: ids.size <= limit }
}

fn pit_views(state: State, people: Members, ids: [Text]) -> List<PitView> {
  claim shows_stored_pits(result, state)
  claim result.size == ids.size and every at, id in ids { result[at].id == id }

  var pits = List<PitView>()
  for id in ids {
    pit = state.pits.get(id) else panic("the ids are those of stored pits")
    pits.push(views.pit_view(id, pit, people))
  }

  pits
}

// ## What a selection has to hold, for claims

pub spec fn is_overview(
  shown: Overview,
  state: State,
  filter: Filter,
  bands: Bands,
  limit: Int,
) -> Bool {
  shows_last_dug(shown.map.pits, state, filter, limit)
    and if shown.summary is some(summary) {
      filter.since is not none and counts_the_matches(summary, state, filter, bands)
    } else {
      filter.since is none
    }
}

// They're in order, and no match is left out while there's room, or for one dug before it.
spec fn shows_last_dug(pits: [PitView], state: State, filter: Filter, limit: Int) -> Bool {
  shows_matches(pits, state, filter)
    and pits.size <= limit
    and (every at in 1..pits.size { pits[at - 1].observed_at >= pits[at].observed_at })
    and every id: Text {
      if state.pits.row(id) is some(pit)
          and is_match(filter, pit.report)
          and not pits.any(shown => shown.id == id) {
        pits.size == limit
          and every shown in pits { shown.observed_at >= pit.report.visit.observed_at }
      }
    }
}

// Each is a stored pit that matches the filter.
pub spec fn shows_matches(pits: [PitView], state: State, filter: Filter) -> Bool {
  shows_stored_pits(pits, state) and every shown in pits {
    state.pits.row(shown.id) is some(pit) and is_match(filter, pit.report)
  }
}

// This doesn't say which pits are on the page, or in what order.
spec fn shows_stored_pits(pits: [PitView], state: State) -> Bool {
  every shown in pits {
    state.pits.row(shown.id) is some(pit) and shows_pit(shown, pit)
  }
}
