// What's left of one carriageway's reports when the stale ones are passed over.
part of reports

// Returns the reports from `since` on. A closure has to be read until it's lifted, so older ones
// are there too, without their minutes, and count just where the road wouldn't otherwise be closed.
pub fn recent(reports: [Report], since: Moment) -> List<Report> {
  claim if reports.is_empty() { result.is_empty() }

  // Just the same places are closed.
  claim every place: Int { is_closed(result, place) == is_closed(reports, place) } by {
    recent_keeps_closures(result, reports, since, place)
  }

  // Any other place is blocked just if someone has seen it so since then, and it hasn't cleared.
  claim every place: Int {
    is_blocked(result, place)
      == (is_closed(reports, place) or is_blocked(made_since(reports, since), place))
  } by {
    recent_keeps_closures(result, reports, since, place)
  }

  // Every delay is a recent report's, and is the one that they'd give by themselves.
  claim every report in result {
    report.delay() == 0 or (report.at >= since and reports.has(report))
  }

  claim every place: Int, delay: Minutes {
    is_latest_delay(result, place, delay)
      == is_latest_delay(made_since(reports, since), place, delay)
  } by {
    recent_keeps_delay(result, reports, since, place, delay)
  }

  // So is every cause, except where only an old closure has the road closed.
  claim every place: Int, cause: Cause? {
    if is_closed(reports, place) == is_closed(made_since(reports, since), place) {
      is_latest_cause(result, place, cause)
          == is_latest_cause(made_since(reports, since), place, cause)
        and is_latest_closure_cause(result, place, cause)
          == is_latest_closure_cause(made_since(reports, since), place, cause)
    }
  } by {
    recent_keeps_cause(result, reports, since, place, cause)
  }

  fresh = reports.filter(report => report.at >= since)
  old_closures = reports.filter_map(report => report.as_old_closure(since))
  latest = old_closures.map(closure => closure.at).max() else return fresh

  // Where an old closure has been lifted or noted again, nothing of it may be left, not even its
  // cause. A clear does that, and is dated too early to touch any fresh report.
  endings = reports.filter(report => report.can_end_old_closure(since)).map(report => Report {
    at: min(report.at, latest),
    stretch: report.stretch,
    condition: :clear,
  })

  kept = fresh + old_closures + endings
  prove every report in kept { report.comes_from(reports, since) }
  prove every report in reports { report.is_kept_in(kept, since) }
  kept
}

spec fn made_since(reports: [Report], since: Moment) -> [Report] {
  reports.filter(report => report.at >= since)
}

// Someone noted this many minutes for this place, at that time or later.
pub spec fn is_delay_noted_since(reports: [Report], place: Int, delay: Int, since: Moment) -> Bool {
  any report in reports {
    report.at >= since and report.stretch.covers(place) and report.delay() == delay
  }
}

// Returns none unless this is a closure from before `since`.
fn Report.as_old_closure(self, since: Moment) -> Report? {
  :closed(seen) = @condition else return none
  if @at >= since { return none }
  cause = if seen.cause is some(text) and mentions_minutes(text) { none } else { seen.cause }
  Report { ..self, condition: :closed(Blockage { delay_minutes: none, cause }) }
}

fn Report.can_end_old_closure(self, since: Moment) -> Bool {
  match @condition {
    :clear | :open(_) => true
    :closed(_) => @at >= since
    :blocked(_) => false
  }
}

// A delay that's misspelled or out of place, as in "closed 20mins", is taken for a cause.
fn mentions_minutes(cause: Str) -> Bool {
  lower = cause.lower_ascii()
  lower.bytes
    .split_where(byte => not byte.is_letter())
    .any(word => word == "min" or word == "mins" or word == "minute" or word == "minutes")
}
