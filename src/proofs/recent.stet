// Lemmas for the claims in recent.stet.
part of reports

// `kept` has the fresh reports. Its others give no delay, and stand just where an old closure does.
spec fn is_recent_part(kept: [Report], all: [Report], since: Moment) -> Bool {
  every report in kept {
    if report.at >= since {
      all.has(report)
    } else {
      report.delay() == 0 and report.condition is :clear | :closed(_)
    }
  }
    and every report in all { report.at < since or kept.has(report) }
    and every place: Int {
      has_old_blockage(kept, since, place) == has_old_closure(all, since, place)
    }
    and every report in kept {
      every place: Int {
        if report.at < since and report.stands(kept, place) and report.cause() is not none {
          has_closure_cause(all, place)
        }
      }
    }
}

spec fn has_old_blockage(reports: [Report], since: Moment, place: Int) -> Bool {
  any report in reports { report.at < since and report.stands(reports, place) }
}

spec fn has_old_closure(reports: [Report], since: Moment, place: Int) -> Bool {
  any closure in reports {
    closure.is_old_closure(since) and closure.stretch.covers(place) and every other in reports {
      not (other.lifts_closures() and other.stretch.covers(place)) or other.at < closure.at
    }
  }
}

spec fn are_reports_to_replay(originals: [Report], all: [Report], since: Moment) -> Bool {
  every report in originals {
    all.has(report) and (report.is_old_closure(since) or report.lifts_closures())
  }
    and every report in all {
      if report.is_old_closure(since) or report.lifts_closures() { originals.has(report) }
    }
    and every i in 0..originals.size {
      every j in 0..originals.size {
        if originals[i].is_old_closure(since) and originals[j].lifts_closures() {
          (i < j) == (originals[i].at <= originals[j].at)
        }
      }
    }
}

// Of two old closures, the later in the list has the better right to give the cause.
spec fn has_causes_in_order(originals: [Report], since: Moment) -> Bool {
  every j in 0..originals.size {
    every i in 0..j {
      if originals[i].is_old_closure(since) and originals[j].is_old_closure(since) {
        (originals[i].at, originals[i].delay(), originals[i].cause() else "")
          <= (originals[j].at, originals[j].delay(), originals[j].cause() else "")
      }
    }
  }
}

spec fn is_replay(replayed: [Report], originals: [Report], since: Moment) -> Bool {
  replayed.size == originals.size and every i in 0..originals.size {
    replayed[i].at.micros() == since.micros() - originals.size + i
      and replayed[i].stretch == originals[i].stretch
      and replayed[i].delay() == 0
      and if originals[i].is_old_closure(since) {
        replayed[i].condition is :closed(_)
          and if mentions_minutes(originals[i].cause() else "") {
            replayed[i].cause() is none
          } else {
            replayed[i].cause() == originals[i].cause()
          }
      } else {
        replayed[i].condition is :clear
      }
  }
}

// A replayed report stands just where the closure that it came from does.
proof fn replayed_closures_stand(
  fresh: [Report],
  replayed: [Report],
  originals: [Report],
  all: [Report],
  since: Moment,
) {
  require fresh == made_since(all, since)
  require are_reports_to_replay(originals, all, since), is_replay(replayed, originals, since)
  claim every i in 0..originals.size {
    every place: Int {
      replayed[i].closes(fresh + replayed, place) == originals[i].closes(all, place)
        and replayed[i].stands(fresh + replayed, place) == originals[i].closes(all, place)
    }
  }
}

proof fn replay_is_recent_part(
  fresh: [Report],
  replayed: [Report],
  originals: [Report],
  all: [Report],
  since: Moment,
) {
  require fresh == made_since(all, since)
  require are_reports_to_replay(originals, all, since), is_replay(replayed, originals, since)
  claim is_recent_part(fresh + replayed, all, since)

  replayed_closures_stand(fresh, replayed, originals, all, since)
}

proof fn replay_keeps_closure_cause(
  fresh: [Report],
  replayed: [Report],
  originals: [Report],
  all: [Report],
  since: Moment,
  place: Int,
  cause: Cause?,
) {
  spec kept = fresh + replayed

  require fresh == made_since(all, since), has_causes_in_order(originals, since)
  require are_reports_to_replay(originals, all, since), is_replay(replayed, originals, since)
  require is_latest_closure_cause(all, place, cause), not mentions_minutes(cause else "")

  claim is_latest_closure_cause(kept, place, cause)

  replayed_closures_stand(fresh, replayed, originals, all, since)
  fresh_reports_stand_alone(all, fresh, since, place)
  if cause is not none and not has_closure_cause(fresh, place) {
    last = originals.find_last_where(each => each.closes(all, place) and each.cause() is not none)
    prove last is some(i) and originals[i].cause() == cause and replayed[i].cause() == cause
  }
}

// Nothing older can overrule a fresh report.
proof fn fresh_reports_stand_alone(reports: [Report], fresh: [Report], since: Moment, place: Int) {
  require every report in fresh { report.at >= since and reports.has(report) }
  require every report in reports { report.at < since or fresh.has(report) }
  claim every report in fresh {
    report.stands(reports, place) == report.stands(fresh, place)
      and report.closes(reports, place) == report.closes(fresh, place)
  }
}

proof fn fresh_closures_give_cause(
  all: [Report],
  fresh: [Report],
  since: Moment,
  place: Int,
  cause: Cause?,
) {
  require fresh == made_since(all, since), every report in all { not report.is_old_closure(since) }
  claim is_latest_closure_cause(fresh, place, cause) == is_latest_closure_cause(all, place, cause)

  fresh_reports_stand_alone(all, fresh, since, place)
}

// An old report is left standing just where an old closure has the road closed.
proof fn only_old_closures_stand(kept: [Report], all: [Report], since: Moment, place: Int) {
  require is_recent_part(kept, all, since)
  claim every report in kept {
    if report.at < since and report.stands(kept, place) {
      report.closes(kept, place) and is_closed(all, place)
    }
  }
}

proof fn recent_keeps_closures(kept: [Report], all: [Report], since: Moment, place: Int) {
  require is_recent_part(kept, all, since)
  claim is_closed(kept, place) == is_closed(all, place)
  claim is_blocked(kept, place)
    == (is_closed(all, place) or is_blocked(made_since(all, since), place))

  fresh_reports_stand_alone(kept, made_since(all, since), since, place)
  only_old_closures_stand(kept, all, since, place)
}

proof fn recent_keeps_delay(
  kept: [Report],
  all: [Report],
  since: Moment,
  place: Int,
  delay: Minutes,
) {
  require is_recent_part(kept, all, since)
  claim is_latest_delay(kept, place, delay) == is_latest_delay(made_since(all, since), place, delay)

  fresh_reports_stand_alone(kept, made_since(all, since), since, place)
}

proof fn recent_keeps_cause(
  kept: [Report],
  all: [Report],
  since: Moment,
  place: Int,
  cause: Cause?,
) {
  spec fresh = made_since(all, since)

  require is_recent_part(kept, all, since)
  require has_closure_cause(all, place) == has_closure_cause(fresh, place)

  claim is_latest_cause(kept, place, cause) == is_latest_cause(fresh, place, cause)
  claim is_latest_closure_cause(kept, place, cause) == is_latest_closure_cause(fresh, place, cause)

  fresh_reports_stand_alone(kept, fresh, since, place)
  only_old_closures_stand(kept, all, since, place)
}
