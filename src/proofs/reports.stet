// Lemmas for the claims in reports.stet.
part of reports

// `kept` has all of the reports, except for some that it supersedes.
spec fn loses_nothing(kept: [Report], all: [Report]) -> Bool {
  every report in kept { all.has(report) } and every report in all {
    any known in kept { known == report or known.supersedes(report) }
  }
}

proof fn dropping_keeps_delay(kept: [Report], all: [Report], place: Int, delay: Int) {
  require loses_nothing(kept, all)
  claim is_latest_delay(kept, place, delay) == is_latest_delay(all, place, delay)
}

proof fn dropping_keeps_cause(kept: [Report], all: [Report], place: Int, cause: Cause?) {
  require loses_nothing(kept, all)
  claim is_latest_cause(kept, place, cause) == is_latest_cause(all, place, cause)
}

proof fn dropping_keeps_closure_cause(kept: [Report], all: [Report], place: Int, cause: Cause?) {
  require loses_nothing(kept, all)
  claim is_latest_closure_cause(kept, place, cause) == is_latest_closure_cause(all, place, cause)
}

proof fn dropping_keeps_what_closes(kept: [Report], all: [Report], place: Int) {
  require loses_nothing(kept, all)
  claim every report in all { report.closes(kept, place) == report.closes(all, place) }
  claim every report in all {
    if report.closes(all, place) and not kept.has(report) {
      any newer in kept {
        newer.closes(kept, place)
          and newer.at > report.at
          and (newer.cause() is not none or report.cause() is none)
      }
    }
  }
}
