// Lemmas for the claims in queues.stet.
part of queues

proof fn same_stretches_same_hold_up(
  reports: [Report],
  published: [Published],
  one: Place,
  other: Place,
) {
  require every report in reports { report.stretch.covers(one) == report.stretch.covers(other) }
  require every known in published { known.stretch.covers(one) == known.stretch.covers(other) }
  claim hold_up_at(reports, published, one) == hold_up_at(reports, published, other)

  same_reports_same_blockage(reports, one, other)
}

// More places with the same blockage add nothing to it, so `find` can take them all at once.
proof fn level_piece(
  reports: [Report],
  published: [Published],
  first: Place,
  start: Place,
  last: Place,
  blockage: Blockage,
) {
  require first <= start <= last
  require every place in start..=last { hold_up_at(reports, published, place) == blockage }
  claim blockage_over(reports, published, first, last)
    == blockage_over(reports, published, first, start)
  decreases last

  if start < last {
    level_piece(reports, published, first, start, last - 1, blockage)
  }
}

proof fn joining_keeps_worst(reports: [Report], published: [Published], first: Place, last: Place) {
  require first <= last
  claim if blockage_over(reports, published, first, last) is some(whole) {
    sums_up(whole, reports, published, first, last)
  }

  decreases last

  if first < last { joining_keeps_worst(reports, published, first, last - 1) }
}
