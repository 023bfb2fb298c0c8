// How the proof gets from the signs that were read to the stored pits.
part of summary

spec fn has_signs(report: Report, signs: Signs) -> Bool {
  signs.elevation == report.visit.elevation
    and signs.aspect == report.visit.aspect
    and signs.is_persistent == fails_on_persistent_grains(report)
    and signs.broke == has_broken(report)
    and signs.propagated == has_propagated(report)
}

spec fn are_signs_of(pits: [Signs], state: State, ids: [Text]) -> Bool {
  pits.size == ids.size and every at, id in ids {
    state.pits.row(id) is some(pit) and has_signs(pit.report, pits[at])
  }
}

spec fn are_counts_of_signs(counts: Counts, pits: [Signs], cell: Cell?) -> Bool {
  counts.pits == pits.count(pit => belongs_in(cell, pit.elevation, pit.aspect))
    and counts.persistent
      == pits.count(pit => belongs_in(cell, pit.elevation, pit.aspect) and pit.is_persistent)
    and counts.broke == pits.count(pit => belongs_in(cell, pit.elevation, pit.aspect) and pit.broke)
    and counts.propagated
      == pits.count(pit => belongs_in(cell, pit.elevation, pit.aspect) and pit.propagated)
}

proof fn counts_carry_over(pits: [Signs], state: State, ids: [Text], cell: Cell?) {
  require are_signs_of(pits, state, ids)
  claim count_in(cell, state, ids, _ => true)
    == pits.count(pit => belongs_in(cell, pit.elevation, pit.aspect))
  claim count_in(cell, state, ids, report => fails_on_persistent_grains(report))
    == pits.count(pit => belongs_in(cell, pit.elevation, pit.aspect) and pit.is_persistent)
  claim count_in(cell, state, ids, report => has_broken(report))
    == pits.count(pit => belongs_in(cell, pit.elevation, pit.aspect) and pit.broke)
  claim count_in(cell, state, ids, report => has_propagated(report))
    == pits.count(pit => belongs_in(cell, pit.elevation, pit.aspect) and pit.propagated)
  decreases ids.size

  last = ids.size - 1
  if last >= 0 { counts_carry_over(pits[..last], state, ids[..last], cell) }
}

proof fn one_cell_each(elevation: Elevation, aspect: Aspect, cells: [Cell], bands: Bands) {
  require are_laid_out(cells, bands)
  claim is_in_one_cell(elevation, aspect, cells)

  number = bands.find_where(boundary => elevation < boundary) else bands.size
  at = number * aspects_per_band + Int(aspect)
  prove 0 <= at < cells.size  // This is its cell.
}
