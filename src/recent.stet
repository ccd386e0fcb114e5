// What's left of one carriageway's reports when the stale ones are passed over.
part of reports

// Returns the reports from `since` on. A closure has to be read until it's lifted, so older ones
// are there too, without their minutes, and count just where the road wouldn't otherwise be closed.
pub fn recent(reports: [Report], since: Moment) -> List<Report> {
  fresh = reports.filter(report => report.at >= since)
  old_closures = reports.filter_map(report => report.as_old_closure(since))
  latest = old_closures.map(closure => closure.at).max() else return fresh

  // Where an old closure has been lifted or noted again, nothing of it may be left, not even its
  // cause. A clear does that, and is dated too early to touch any fresh report.
  endings = reports.filter(report => report.can_end_old_closure(since)).map(report => Report {
    at: min(report.at, latest),
    stretch: report.stretch,
    condition: :clear,
  })

  fresh + old_closures + endings
}

// Returns none unless this is a closure from before `since`.
fn Report.as_old_closure(self, since: Moment) -> Report? {
  :closed(seen) = @condition else return none
  if @at >= since { return none }
  cause = if seen.cause is some(text) and mentions_minutes(text) { none } else { seen.cause }
  Report { ..self, condition: :closed(Blockage { delay_minutes: none, cause }) }
}

fn Report.can_end_old_closure(self, since: Moment) -> Bool {
  match @condition {
    :clear | :open(_) => true
    :closed(_) => @at >= since
    :blocked(_) => false
  }
}

// A delay that's misspelled or out of place, as in "closed 20mins", is taken for a cause.
fn mentions_minutes(cause: Str) -> Bool {
  lower = cause.lower_ascii()
  lower.bytes
    .split_where(byte => not byte.is_letter())
    .any(word => word == "min" or word == "mins" or word == "minute" or word == "minutes")
}
