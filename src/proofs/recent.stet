// Lemmas for the claims in recent.stet.
part of reports

// `kept` has the fresh reports, the old closures and the clears that end those, and nothing else.
spec fn is_recent_part(kept: [Report], all: [Report], since: Moment) -> Bool {
  every report in kept { report.comes_from(all, since) }
    and every report in all { report.is_kept_in(kept, since) }
}

spec fn Report.comes_from(self, all: [Report], since: Moment) -> Bool {
  if @at >= since { return all.has(self) }
  @delay() == 0 and any source in all {
    source.stretch == @stretch and match @condition {
      :closed(_) => source.condition is :closed(_) and source.at == @at
      :clear => source.can_end_old_closure(since) and source.at >= @at
      :blocked(_) | :open(_) => false
    }
  }
}

spec fn Report.is_kept_in(self, kept: [Report], since: Moment) -> Bool {
  (@at < since or kept.has(self))
    and (@condition is not :closed(_) or any closure in kept {
      closure.condition is :closed(_) and closure.at == @at and closure.stretch == @stretch
    })
    and every closure in kept {
      if @can_end_old_closure(since)
          and closure.condition is :closed(_)
          and closure.at < since
          and closure.at <= @at {
        any ending in kept {
          ending.condition is :clear and ending.stretch == @stretch and ending.at >= closure.at
        }
      }
    }
}

// Nothing older can overrule a fresh report.
proof fn fresh_reports_stand_alone(reports: [Report], fresh: [Report], since: Moment, place: Int) {
  require every report in fresh { report.at >= since and reports.has(report) }
  require every report in reports { report.at < since or fresh.has(report) }
  claim every report in fresh {
    report.stands(reports, place) == report.stands(fresh, place)
      and report.closes(reports, place) == report.closes(fresh, place)
  }
}

// An old report is left standing just where it takes an old closure to close the road.
proof fn only_needed_closures_stand(kept: [Report], all: [Report], since: Moment, place: Int) {
  require is_recent_part(kept, all, since)
  claim every report in kept {
    if report.at < since and report.stands(kept, place) {
      report.closes(kept, place)
        and is_closed(all, place)
        and not is_closed(made_since(all, since), place)
    }
  }
}

proof fn recent_keeps_closures(kept: [Report], all: [Report], since: Moment, place: Int) {
  require is_recent_part(kept, all, since)
  claim is_closed(kept, place) == is_closed(all, place)
  claim is_blocked(kept, place)
    == (is_closed(all, place) or is_blocked(made_since(all, since), place))

  fresh_reports_stand_alone(kept, made_since(all, since), since, place)
  fresh_reports_stand_alone(all, made_since(all, since), since, place)
  only_needed_closures_stand(kept, all, since, place)
}

proof fn recent_keeps_delay(
  kept: [Report],
  all: [Report],
  since: Moment,
  place: Int,
  delay: Minutes,
) {
  require is_recent_part(kept, all, since)
  claim is_latest_delay(kept, place, delay) == is_latest_delay(made_since(all, since), place, delay)

  fresh_reports_stand_alone(kept, made_since(all, since), since, place)
}

proof fn recent_keeps_cause(
  kept: [Report],
  all: [Report],
  since: Moment,
  place: Int,
  cause: Cause?,
) {
  spec fresh = made_since(all, since)

  require is_recent_part(kept, all, since), is_closed(all, place) == is_closed(fresh, place)

  claim is_latest_cause(kept, place, cause) == is_latest_cause(fresh, place, cause)
  claim is_latest_closure_cause(kept, place, cause) == is_latest_closure_cause(fresh, place, cause)

  fresh_reports_stand_alone(kept, fresh, since, place)
  only_needed_closures_stand(kept, all, since, place)
}
