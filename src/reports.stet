// What reporters have said about one carriageway, and which of it still stands. That depends only
// on when each report was made, and never on the order in which they arrived.
part recent, proofs/recent, proofs/reports

import json { Json }
import ./roads { Stretch }

pub type Minutes = Int where it >= 1

pub type Cause = Text where is_one_line(it), "must be one line of printable text"

fn is_one_line(text: Str) -> Bool {
  not text.is_empty() and not text.chars.any(char => char.is_unsafe_to_print())
}

pub data Slowdown { delay_minutes: Minutes, cause: Cause? = none }

// Only a closed road can be blocked with no delay.
pub data Blockage { delay_minutes: Minutes?, cause: Cause? = none }

// For comparing delays, where having none counts as shorter than any.
pub fn Blockage.delay(self) -> Int { @delay_minutes else 0 }

pub type Condition =
  | clear
  | blocked(Slowdown)  // A plain delay, which doesn't say whether the road is closed.
  | closed(Blockage)   // Every lane is shut.
  | open(Slowdown)     // Reopened, but still slow.

pub fn Condition.blockage(self) -> Blockage? {
  match self {
    :clear => none
    :blocked(seen) | :open(seen) => Blockage {
      delay_minutes: seen.delay_minutes,
      cause: seen.cause,
    }
    :closed(seen) => seen
  }
}

// `at` is when the road was seen.
pub data Report { at: Moment, stretch: Stretch, condition: Condition }

pub Slowdown is Json
pub Blockage is Json
pub Report is Json

// Someone saw this place clear at that time or later.
pub spec fn is_cleared_since(reports: [Report], place: Int, since: Moment) -> Bool {
  any report in reports {
    report.condition is :clear and report.stretch.covers(place) and report.at >= since
  }
}

// Someone saw this place blocked, and nobody has seen it clear since.
pub spec fn is_blocked(reports: [Report], place: Int) -> Bool {
  any report in reports {
    report.condition is not :clear
      and report.stretch.covers(place)
      and not is_cleared_since(reports, place, report.at)
  }
}

// Someone saw this place clear, and nobody has seen it blocked since.
pub spec fn is_clear(reports: [Report], place: Int) -> Bool {
  not is_blocked(reports, place)
    and any report in reports { report.condition is :clear and report.stretch.covers(place) }
}

// Someone saw this place open or clear at that time or later.
pub spec fn is_opened_since(reports: [Report], place: Int, since: Moment) -> Bool {
  any report in reports {
    report.condition is :open(_) | :clear and report.stretch.covers(place) and report.at >= since
  }
}

// Someone saw this place closed, and nobody has seen it open or clear then or since.
pub spec fn is_closed(reports: [Report], place: Int) -> Bool {
  any report in reports { report.closes(reports, place) }
}

pub spec fn Report.closes(self, reports: [Report], place: Int) -> Bool {
  @condition is :closed(_) and @stretch.covers(place) and not is_opened_since(reports, place, @at)
}

// Someone saw this place open or clear, and nobody has seen it closed since.
pub spec fn is_open(reports: [Report], place: Int) -> Bool {
  not is_closed(reports, place) and any report in reports {
    report.condition is :open(_) | :clear and report.stretch.covers(place)
  }
}

// Nobody has said whether this place is closed.
pub spec fn has_only_plain_delays(reports: [Report], place: Int) -> Bool {
  every report in reports {
    report.condition is :blocked(_) or not report.stretch.covers(place)
  }
}

// This report's whole stretch is clear, blocked, closed or open, as the report says.
pub spec fn Report.holds(self, reports: [Report]) -> Bool {
  @blockage_holds(reports) and every place: Int {
    if @stretch.covers(place) and @condition is :closed(_) | :open(_) {
      is_closed(reports, place) == (@condition is :closed(_))
    }
  }
}

// This report's whole stretch is blocked, or none of it is, as the report says.
pub spec fn Report.blockage_holds(self, reports: [Report]) -> Bool {
  every place: Int {
    if @stretch.covers(place) { is_blocked(reports, place) == (@condition is not :clear) }
  }
}

// This report is of a blockage here, and nobody has seen the place clear since.
spec fn Report.stands(self, reports: [Report], place: Int) -> Bool {
  @condition is not :clear and @stretch.covers(place) and not is_cleared_since(reports, place, @at)
}

spec fn Report.delay(self) -> Int {
  if @condition.blockage() is some(seen) { seen.delay() } else { 0 }
}

spec fn Report.cause(self) -> Cause? {
  if @condition.blockage() is some(seen) { seen.cause } else { none }
}

// The newest report that stands gives this delay, or the longest if several are as new.
pub spec fn is_latest_delay(reports: [Report], place: Int, delay: Int) -> Bool {
  any newest in reports {
    newest.stands(reports, place) and newest.delay() == delay and every other in reports {
      if other.stands(reports, place) {
        other.at < newest.at or (other.at == newest.at and other.delay() <= delay)
      }
    }
  }
}

// Of the reports that stand and give a cause, the newest gives this one. It's none if none does.
pub spec fn is_latest_cause(reports: [Report], place: Int, cause: Cause?) -> Bool {
  if cause is none {
    return every report in reports {
      if report.stands(reports, place) { report.cause() is none }
    }
  }

  any newest in reports {
    newest.stands(reports, place) and newest.cause() == cause and every other in reports {
      if other.stands(reports, place) and other.cause() is not none {
        (other.at, other.delay(), other.cause() else "")
          <= (newest.at, newest.delay(), cause else "")
      }
    }
  }
}

// The same, of just the closures that stand.
pub spec fn is_latest_closure_cause(reports: [Report], place: Int, cause: Cause?) -> Bool {
  if cause is none {
    return every report in reports {
      if report.closes(reports, place) { report.cause() is none }
    }
  }

  any newest in reports {
    newest.closes(reports, place) and newest.cause() == cause and every other in reports {
      if other.closes(reports, place) and other.cause() is not none {
        (other.at, other.delay(), other.cause() else "")
          <= (newest.at, newest.delay(), cause else "")
      }
    }
  }
}

// Returns what blocks this place. The newest report gives the delay, and the newest that has a
// cause gives that, since a caller who updates a queue seldom repeats it.
pub fn blockage_at(reports: [Report], place: Int) -> Blockage? {
  claim (result is not none) == is_blocked(reports, place)
  claim if result is some(blockage) { is_latest_delay(reports, place, blockage.delay()) }
  claim if result is some(blockage) { is_latest_cause(reports, place, blockage.cause) }

  last_clear = reports
    .filter(report => report.condition is :clear and report.stretch.covers(place))
    .map(report => report.at)
    .max()

  var standing = List<(Moment, Blockage)>()
  for index, report in reports {
    invariant every entry in standing {
      any each in reports {
        each.stands(reports, place) and each.at == entry.0 and each.condition.blockage() == entry.1
      }
    }

    invariant every each in reports[..index] {
      if each.stands(reports, place) {
        any entry in standing { each.at == entry.0 and each.condition.blockage() == entry.1 }
      }
    }

    if not report.stretch.covers(place) { continue }
    if last_clear is some(cleared_at) and cleared_at >= report.at { continue }
    if report.condition.blockage() is some(blockage) { standing.push((report.at, blockage)) }
  }

  (_, newest) = try standing.max_by(((at, blockage)) => (at, blockage.delay()))
  Blockage { delay_minutes: newest.delay_minutes, cause: newest_cause(standing) }
}

fn newest_cause(standing: [(Moment, Blockage)]) -> Cause? {
  causes = standing.filter_map(
    ((at, blockage)) => blockage.cause.map(cause => (at, blockage.delay(), cause))
  )
  causes.max().map(((_, _, cause)) => cause)
}

pub data Closure { cause: Cause? }

// Returns none if this place isn't closed.
pub fn closure_at(reports: [Report], place: Int) -> Closure? {
  claim (result is not none) == is_closed(reports, place)
  claim if result is some(closure) { is_latest_closure_cause(reports, place, closure.cause) }

  last_open = reports
    .filter(report => report.condition is :open(_) | :clear and report.stretch.covers(place))
    .map(report => report.at)
    .max()

  var standing = List<(Moment, Blockage)>()
  for index, report in reports {
    invariant every entry in standing {
      any each in reports {
        each.closes(reports, place) and each.at == entry.0 and each.condition == :closed(entry.1)
      }
    }

    invariant every each in reports[..index] {
      if each.closes(reports, place) {
        any entry in standing { each.at == entry.0 and each.condition == :closed(entry.1) }
      }
    }

    if not report.stretch.covers(place) { continue }
    if last_open is some(opened_at) and opened_at >= report.at { continue }
    if report.condition is :closed(blockage) { standing.push((report.at, blockage)) }
  }

  if standing.is_empty() { none } else { Closure { cause: newest_cause(standing) } }
}

// Whether this report leaves the other nothing to add, whatever is reported later.
fn Report.supersedes(self, other: Report) -> Bool {
  if not @stretch.contains(other.stretch) { return false }
  match (@condition, other.condition) {
    (:clear, _) => @at >= other.at

    // A clear or a reopening has to stay, to overrule older notes that come in late.
    (_, :clear) | (:blocked(_) | :closed(_), :open(_)) => false
    (:blocked(_), :closed(_)) => false

    // `recent` passes over a cause that mentions minutes, and then needs the one before.
    (:closed(newer), :closed(older)) if older.has_lasting_cause() =>
      @at > other.at and newer.has_lasting_cause()
    else => @at > other.at and (@condition.has_cause() or not other.condition.has_cause())
  }
}

fn Condition.has_cause(self) -> Bool { @blockage()?.cause is not none }

// Adds a report, and drops those that no longer matter, so that the list doesn't grow with the
// years.
pub fn record(edit reports: List<Report>, report: Report) {
  // What's dropped makes no difference to what's blocked, and no all-clear is forgotten.
  claim every place: Int {
    is_blocked(reports, place) == is_blocked(old reports + [report], place)
  }

  claim every place: Int, since: Moment {
    is_cleared_since(reports, place, since)
      == is_cleared_since(old reports + [report], place, since)
  }

  // Nor does it change any place's delay or cause.
  claim every place: Int, delay: Int {
    is_latest_delay(reports, place, delay) == is_latest_delay(old reports + [report], place, delay)
  } by {
    dropping_keeps_delay(reports, old reports + [report], place, delay)
  }

  claim every place: Int, cause: Cause? {
    is_latest_cause(reports, place, cause) == is_latest_cause(old reports + [report], place, cause)
  } by {
    dropping_keeps_cause(reports, old reports + [report], place, cause)
  }

  // Nor what's closed and why, or where a listed closure is overruled. No reopening is forgotten.
  claim every place: Int {
    is_closed(reports, place) == is_closed(old reports + [report], place)
  } by {
    dropping_keeps_what_closes(reports, old reports + [report], place)
  }

  claim every place: Int, cause: Cause? {
    is_latest_closure_cause(reports, place, cause)
      == is_latest_closure_cause(old reports + [report], place, cause)
  } by {
    dropping_keeps_closure_cause(reports, old reports + [report], place, cause)
  }

  claim every place: Int {
    has_only_plain_delays(reports, place) == has_only_plain_delays(old reports + [report], place)
  }

  claim every place: Int, since: Moment {
    is_opened_since(reports, place, since) == is_opened_since(old reports + [report], place, since)
  }

  // **A closure is lifted only by an `open` or a `clear` that's at least as new.**
  claim every closure in old reports {
    every place: Int {
      if closure.closes(old reports, place) and not is_closed(reports, place) {
        report.condition is :open(_) | :clear
          and report.stretch.covers(place)
          and report.at >= closure.at
      }
    }
  }

  // **A late, older closure never closes a place that has since been seen open or clear.**
  claim every place: Int {
    if is_opened_since(old reports, place, report.at) and not is_closed(old reports, place) {
      not is_closed(reports, place)
    }
  }

  // **A late-arriving older note never reopens a cleared stretch.**
  claim every place: Int {
    if is_cleared_since(old reports, place, report.at) and not is_blocked(old reports, place) {
      not is_blocked(reports, place)
    }
  }

  if reports.any(known => known == report or known.supersedes(report)) { return }
  reports.retain(known => not report.supersedes(known))
  reports.push(report)
  prove loses_nothing(reports, old reports + [report])
}

// Two places that are in just the same reports have the same blockage.
pub proof fn same_reports_same_blockage(reports: [Report], one: Int, other: Int) {
  require every report in reports { report.stretch.covers(one) == report.stretch.covers(other) }
  claim blockage_at(reports, one) == blockage_at(reports, other)
}
