// Finds the parts of a queue that are closed, and why.
part of queues

pub fn Published.closes(self, place: Int) -> Bool {
  @stretch.covers(place) and @closed.any(part => part.covers(place))
}

// The place is closed by the notes, or by the feed if no note says whether it is.
pub spec fn is_closed_counting_feed(reports: [Report], published: [Published], place: Int) -> Bool {
  is_closed(reports, place)
    or (has_only_plain_delays(reports, place) and any known in published { known.closes(place) })
}

fn closure_counting_feed(reports: [Report], published: [Published], place: Int) -> Closure? {
  claim (result is not none) == is_closed_counting_feed(reports, published, place)
  claim if result is some(closure) {
    if is_closed(reports, place) {
      is_latest_closure_cause(reports, place, closure.cause)
    } else {
      any known in published {
        known.closes(place) and known.blockage.cause == closure.cause
      }
    }
  }

  if reports.any(report => report.condition is not :blocked(_) and report.stretch.covers(place)) {
    return closure_at(reports, place)
  }

  listed = try published.first_where(known => known.closes(place))
  Closure { cause: listed.blockage.cause }
}

// These are the whole runs of closed places from `first` to `last`, lowest first.
spec fn are_closed_parts(
  parts: [Run],
  reports: [Report],
  published: [Published],
  first: Int,
  last: Int,
) -> Bool {
  are_apart(parts) and every place: Int {
    is_in_a_run(parts, place)
      == (first <= place <= last and is_closed_counting_feed(reports, published, place))
  }
}

// It's the cause of the lowest closure from `first` to `last` that has one, or none if none has.
spec fn is_lowest_closure_cause(
  cause: Cause?,
  reports: [Report],
  published: [Published],
  first: Int,
  last: Int,
) -> Bool {
  if cause is none {
    return every place: Place {
      if first <= place <= last {
        closure_counting_feed(reports, published, place)?.cause is none
      }
    }
  }

  any lowest: Place {
    first <= lowest <= last
      and closure_counting_feed(reports, published, lowest)?.cause == cause
      and every place: Place {
        if first <= place < lowest {
          closure_counting_feed(reports, published, place)?.cause is none
        }
      }
  }
}

// This goes by the notes alone.
pub fn closed_parts_of(stretch: Stretch, reports: [Report]) -> List<Run> {
  closures_within(reports, [], stretch.from.place(), stretch.to.place()).parts
}

data Closures { parts: List<Run> = [], cause: Cause? = none }

fn closures_within(
  reports: [Report],
  published: [Published],
  first: Place,
  last: Place,
) -> Closures {
  claim are_closed_parts(result.parts, reports, published, first, last)
  claim is_lowest_closure_cause(result.cause, reports, published, first, last)

  // Most roads have no closure, and needn't be walked a second time.
  if reports.all(report => report.condition is not :closed(_))
      and published.all(known => known.closed.is_empty()) {
    return Closures {}
  }

  stretches = reports.map(report => report.stretch)
    + published.map(known => known.stretch)
    + published.flat_map(known => known.closed)
  var parts = List<Run>(), cause: Cause? = none, start: Int = first
  while start <= last {
    invariant first <= start and (start == first or start <= last + 1)

    // The parts and the cause are right for the places before `start`.
    invariant are_closed_parts(parts, reports, published, first, start - 1)
      and is_lowest_closure_cause(cause, reports, published, first, start - 1)

    end = if next_edge(stretches, start) is some(edge) { min(edge - 1, last) } else { last }
    prove every place in start..=end {
      closure_counting_feed(reports, published, place)
        == closure_counting_feed(reports, published, start)
    } by {
      same_stretches_same_closure(reports, published, start, place)
    }

    prove every place in start..=end {
      is_closed_counting_feed(reports, published, place)
        == is_closed_counting_feed(reports, published, start)
    }

    if closure_counting_feed(reports, published, start) is some(closure) {
      append_part(edit parts, Run { first: start, last: end })
      if cause is none { cause = closure.cause }
    }

    start = end + 1
  }

  Closures { parts, cause }
}

fn append_part(edit parts: List<Run>, piece: Run) {
  proved require are_apart(parts), every part in parts { part.last < piece.first }
  claim are_apart(parts) and every part in parts { part.last <= piece.last }
  claim every place: Int {
    is_in_a_run(parts, place) == (is_in_a_run(old parts, place) or piece.covers(place))
  }

  if edit parts.last() is some(previous) and previous.last + 1 == piece.first {
    previous.last = piece.last
    return
  }

  parts.push(piece)
}
