// Lemmas about closed parts and their causes.
part of queues

proof fn same_stretches_same_closure(
  reports: [Report],
  published: [Published],
  one: Place,
  other: Place,
) {
  require every report in reports { report.stretch.covers(one) == report.stretch.covers(other) }
  require every known in published { known.closes(one) == known.closes(other) }
  claim closure_counting_feed(reports, published, one)
    == closure_counting_feed(reports, published, other)
}

// Going on over places that all have the same closure, or none, keeps the lowest cause.
proof fn cause_over_level_piece(
  cause: Cause?,
  closure: Closure?,
  reports: [Report],
  published: [Published],
  first: Place,
  start: Place,
  end: Place,
) {
  require first <= start <= end
  require is_lowest_closure_cause(cause, reports, published, first, start - 1)
  require every place in start..=end { closure_counting_feed(reports, published, place) == closure }
  claim is_lowest_closure_cause(cause else closure?.cause, reports, published, first, end)
}

// There's only one way to join the closed places into parts.
proof fn same_places_same_parts(one: [Run], other: [Run]) {
  require are_apart(one), are_apart(other)
  require every place: Int { is_in_a_run(one, place) == is_in_a_run(other, place) }
  claim one == other
  decreases one.size

  if one.size > 0 { last_part_is_a_whole_run(one) }
  if other.size > 0 { last_part_is_a_whole_run(other) }
  if one.size > 0 and other.size > 0 {
    same_places_same_parts(one[..one.size - 1], other[..other.size - 1])
  }
}

proof fn last_part_is_a_whole_run(parts: [Run]) {
  require are_apart(parts), parts.size > 0

  spec highest = parts[parts.size - 1]
  claim is_in_a_run(parts, highest.last) and not is_in_a_run(parts, highest.first - 1)
  claim every place: Int {
    if place >= highest.first { is_in_a_run(parts, place) == (place <= highest.last) }
  }

  claim every place: Int {
    is_in_a_run(parts[..parts.size - 1], place)
      == (place < highest.first and is_in_a_run(parts, place))
  }
}

// ## Publishing a queue's closures

// A part is only rounded out to a junction that a reporter has seen open or clear.
proof fn rounding_closes_nothing(queue: Queue, reports: [Report], published: [Published]) {
  require are_closed_parts(queue.closed, reports, published, queue.run.first, queue.run.last)
  claim every part in queue.closed {
    every place: Int {
      if part.stretch().covers(place) and has_only_plain_delays(reports, place) {
        is_closed_counting_feed(reports, published, place)
      }
    }
  } by {
    prove is_in_a_run(queue.closed, part.first) and is_in_a_run(queue.closed, part.last)
  }
}

proof fn publishing_keeps_closures(
  queues: [Queue],
  reports: [Report],
  earlier: [Published],
  later: [Published],
) {
  require every queue in queues {
    are_closed_parts(queue.closed, reports, earlier, queue.run.first, queue.run.last)
  }

  require every place: Int {
    is_in_a_run(runs_of(queues), place) == is_blocked_counting_feed(reports, earlier, place)
  }

  require are_published_as(queues, later)
  claim every place: Int {
    is_closed_counting_feed(reports, later, place)
      == is_closed_counting_feed(reports, earlier, place)
  }

  prove every queue in queues {
    every known in later {
      if queue.is_published_as(known) {
        every place: Int {
          if known.closes(place) {
            is_closed_counting_feed(reports, earlier, place)
              or not has_only_plain_delays(reports, place)
          } else {
            not is_in_a_run(queue.closed, place)
          }
        }
      }
    }
  } by {
    rounding_closes_nothing(queue, reports, earlier)
  }
}

// Giving some of a queue's closures its cause leaves that the lowest one, if there's any.
proof fn cause_can_replace_closures(
  reports: [Report],
  earlier: [Published],
  later: [Published],
  queue: Queue,
) {
  spec cause = queue.blockage.cause
  spec had_none = is_lowest_closure_cause(none, reports, earlier, queue.run.first, queue.run.last)

  require had_none
    or is_lowest_closure_cause(cause, reports, earlier, queue.run.first, queue.run.last)
  require every place in queue.run.first..=queue.run.last {
    closure_counting_feed(reports, later, place)?.cause
        == closure_counting_feed(reports, earlier, place)?.cause
      or closure_counting_feed(reports, later, place)?.cause == cause
  }

  claim if is_lowest_closure_cause(none, reports, later, queue.run.first, queue.run.last) {
    had_none
  } else {
    is_lowest_closure_cause(cause, reports, later, queue.run.first, queue.run.last)
  }

  some_cause_is_lowest(reports, later, queue.run.first, queue.run.last)
}

proof fn some_cause_is_lowest(
  reports: [Report],
  published: [Published],
  first: Place,
  last: Place,
) {
  require first <= last
  claim any cause: Cause? {
    is_lowest_closure_cause(cause, reports, published, first, last)
  }

  decreases last

  spec closure = closure_counting_feed(reports, published, last)
  if first < last { some_cause_is_lowest(reports, published, first, last - 1) }
  if is_lowest_closure_cause(none, reports, published, first, last - 1) {
    cause_over_level_piece(none, closure, reports, published, first, last, last)
  }
}

// ## Queues with no delay

pub spec fn Published.has_delay_or_is_closed(self) -> Bool {
  @blockage.delay_minutes is not none or every place: Int {
    if @stretch.covers(place) { @closes(place) }
  }
}

pub proof fn queue_has_delay_or_is_closed(queue: Queue, reports: [Report], published: [Published]) {
  require queue.is_current(reports, published)
  require every known in published { known.has_delay_or_is_closed() }
  claim every place in queue.run.first..=queue.run.last {
    queue.blockage.delay_minutes is not none or is_in_a_run(queue.closed, place)
  } by {
    joining_keeps_worst(reports, published, queue.run.first, queue.run.last)
    place_has_delay_or_is_closed(reports, published, place)
  }
}

proof fn place_has_delay_or_is_closed(reports: [Report], published: [Published], place: Place) {
  require every known in published { known.has_delay_or_is_closed() }
  claim if blockage_counting_feed(reports, published, place) is some(here) {
    here.delay() > 0 or is_closed_counting_feed(reports, published, place)
  }
}
