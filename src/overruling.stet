// Finds whether other notes overrule a new one, for the warning that `note` prints.
import ./queues
import ./reports { Report, is_blocked, is_closed }
import ./roads { Stretch }
import ./runs { is_in_a_run }

// How some of a report's stretch differs from what it says.
pub table Overruling | phrase: Str {
  still_blocked      | "still blocked"
  still_clear        | "still clear"
  still_closed       | "still closed"
  clear_not_closed   | "still clear, not closed,"
  open_not_closed    | "still open, not closed,"
}

// Returns none if this report's whole stretch is as it says, going by all of the reports.
pub fn find(report: Report, reports: [Report]) -> Overruling? {
  claim (result is none) == report.holds(reports)

  differs = is_blockage_overruled(report, reports)
  match report.condition {
    :clear if differs => :still_blocked
    :open(_) if is_partly_closed(report.stretch, reports) => :still_closed
    :blocked(_) | :open(_) if differs => :still_clear
    :closed(_) if differs => :clear_not_closed
    :closed(_) if not is_wholly_closed(report.stretch, reports) => :open_not_closed
    else => none
  }
}

fn is_blockage_overruled(report: Report, reports: [Report]) -> Bool {
  claim result == not report.blockage_holds(reports)

  stretch = report.stretch
  found = queues.find_runs(reports.filter(other => other.stretch.overlaps(stretch)))
  prove every place: Int {
    if stretch.covers(place) { is_in_a_run(found, place) == is_blocked(reports, place) }
  }

  prove every run in found {
    not is_in_a_run(found, run.last + 1)
      and if run.overlaps(stretch) { is_blocked(reports, max(run.first, stretch.from.place())) }
  }

  prove is_in_a_run(found, stretch.from.place()) == is_blocked(reports, stretch.from.place())

  match report.condition {
    :clear => found.any(run => run.overlaps(stretch))
    :blocked(_) | :closed(_) | :open(_) =>
      not found.any(run => run.covers(stretch.from.place()) and run.covers(stretch.to.place()))
  }
}

fn is_partly_closed(stretch: Stretch, reports: [Report]) -> Bool {
  claim result == any place: Int { stretch.covers(place) and is_closed(reports, place) }

  parts = queues.closed_parts_of(stretch, reports)
  prove every part in parts {
    is_in_a_run(parts, part.first) and is_closed(reports, part.first)
  }

  not parts.is_empty()
}

fn is_wholly_closed(stretch: Stretch, reports: [Report]) -> Bool {
  claim result == every place: Int {
    if stretch.covers(place) { is_closed(reports, place) }
  }

  (first, last) = (stretch.from.place(), stretch.to.place())
  parts = queues.closed_parts_of(stretch, reports)
  prove is_in_a_run(parts, first) == is_closed(reports, first)
  prove every part in parts { not is_in_a_run(parts, part.last + 1) }

  parts.any(part => part.covers(first) and part.covers(last))
}
