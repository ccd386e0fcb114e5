// What's left of one carriageway's reports when the stale ones are passed over.
part of reports

// Returns the reports from `since` on. A closure has to be read until it's lifted, so older ones
// are there too, without their minutes, and count just where they still stand.
pub fn recent(reports: [Report], since: Moment) -> List<Report> {
  claim if reports.is_empty() { result.is_empty() }

  // Just the same places are closed.
  claim every place: Int { is_closed(result, place) == is_closed(reports, place) } by {
    recent_keeps_closures(result, reports, since, place)
  }

  // Any other place is blocked just if someone has seen it so since then, and it hasn't cleared.
  claim every place: Int {
    is_blocked(result, place)
      == (is_closed(reports, place) or is_blocked(made_since(reports, since), place))
  }

  // Every delay is a recent report's, and is the one that they'd give by themselves.
  claim every report in result {
    report.delay() == 0 or (report.at >= since and reports.has(report))
  }

  claim every place: Int, delay: Minutes {
    is_latest_delay(result, place, delay)
      == is_latest_delay(made_since(reports, since), place, delay)
  } by {
    recent_keeps_delay(result, reports, since, place, delay)
  }

  // So is every cause, except where only an old closure says why the road is closed.
  claim every place: Int, cause: Cause? {
    if has_closure_cause(reports, place) == has_closure_cause(made_since(reports, since), place) {
      is_latest_cause(result, place, cause)
          == is_latest_cause(made_since(reports, since), place, cause)
        and is_latest_closure_cause(result, place, cause)
          == is_latest_closure_cause(made_since(reports, since), place, cause)
    }
  } by {
    recent_keeps_cause(result, reports, since, place, cause)
  }

  // **A closure keeps its cause,** however old that is and whoever has confirmed the closure since,
  // unless it mentions minutes. One that has no cause gets none, not even a lifted closure's.
  claim every place: Int, cause: Cause? {
    if is_latest_closure_cause(reports, place, cause) and not mentions_minutes(cause else "") {
      is_latest_closure_cause(result, place, cause)
    }
  }

  fresh = reports.filter(report => report.at >= since)
  if not reports.any(report => report.is_old_closure(since)) {
    prove every place: Int, cause: Cause? {
      is_latest_closure_cause(fresh, place, cause) == is_latest_closure_cause(reports, place, cause)
    } by {
      fresh_closures_give_cause(reports, fresh, since, place, cause)
    }

    return fresh
  }

  // The old closures, and what ends them, are dated afresh just before `since`. That keeps their
  // order where minutes settled a tie, and keeps the endings from touching any fresh report.
  originals = reports_to_replay(reports, since)
  replayed = List.filled_by(originals.size, index => Report {
    at: Moment.checked_from_micros(since.micros() - originals.size + index)
      else panic("a time that a note can have is far from the earliest"),
    stretch: originals[index].stretch,
    condition: originals[index].replayed_condition(since),
  })

  proof replay_is_recent_part(fresh, replayed, originals, reports, since)
  prove every place: Int, cause: Cause? {
    if is_latest_closure_cause(reports, place, cause) and not mentions_minutes(cause else "") {
      is_latest_closure_cause(fresh + replayed, place, cause)
    }
  } by {
    replay_keeps_closure_cause(fresh, replayed, originals, reports, since, place, cause)
  }

  fresh + replayed
}

spec fn made_since(reports: [Report], since: Moment) -> [Report] {
  reports.filter(report => report.at >= since)
}

spec fn has_closure_cause(reports: [Report], place: Int) -> Bool {
  any report in reports { report.closes(reports, place) and report.cause() is not none }
}

// Someone noted this many minutes for this place, at that time or later.
pub spec fn is_delay_noted_since(reports: [Report], place: Int, delay: Int, since: Moment) -> Bool {
  any report in reports {
    report.at >= since and report.stretch.covers(place) and report.delay() == delay
  }
}

// The old closures and the reports that can end them, each after those that it overrules.
fn reports_to_replay(reports: [Report], since: Moment) -> List<Report> {
  claim are_reports_to_replay(result, reports, since)
  claim has_causes_in_order(result, since)

  reports
    .filter(report => report.is_old_closure(since) or report.lifts_closures())
    .sorted_by(report => {
      seen = report.condition.blockage()
      (
        report.at,                   // A newer report overrules an older one.
        report.lifts_closures(),     // An `open` or a `clear` wins a tie with a closure.
        seen?.delay_minutes else 0,  // Of closures that tie, the longer delay gives the cause.
        seen?.cause else "",         // If they still tie, the cause that sorts last is given.
      )
    })
}

// Where an old closure has been lifted, nothing of it may be left, not even its cause. So whatever
// lifts it counts as a clear.
fn Report.replayed_condition(self, since: Moment) -> Condition {
  if @condition is :closed(seen) and @at < since {
    cause = if seen.has_lasting_cause() { seen.cause } else { none }
    return :closed(Blockage { delay_minutes: none, cause })
  }

  :clear
}

fn Report.is_old_closure(self, since: Moment) -> Bool { @condition is :closed(_) and @at < since }

fn Report.lifts_closures(self) -> Bool { @condition is :clear | :open(_) }

// It has a cause that can be read out however old it is.
fn Blockage.has_lasting_cause(self) -> Bool { @cause is some(text) and not mentions_minutes(text) }

// Whether any word of it is a delay's unit. A delay that's misspelled or out of place, as in
// "closed for 20mins", is taken for a cause.
fn mentions_minutes(cause: Str) -> Bool {
  var start = 0
  for index, byte in cause.bytes {
    if byte.is_letter() { continue }
    if is_unit_of_delay(cause.bytes[start..index]) { return true }
    start = index + 1
  }

  is_unit_of_delay(cause.bytes[start..])
}

fn is_unit_of_delay(word: [u8]) -> Bool {
  ["min", "mins", "minute", "minutes"].any(unit => word.equals_no_case_ascii(unit))
}
