// The station's saved reports, kept apart by carriageway.
part notebook_formats

import json { Json }
import ./notes { Note }
import ./reports {
  Cause, Report, has_only_plain_delays, is_blocked, is_cleared_since, is_closed, is_latest_cause,
  is_latest_closure_cause, is_latest_delay, is_opened_since,
}
import ./roads { Carriageway }
import ./trails { History, Trail }

pub type Notebook {
  pages: Map<Carriageway, List<Report>>,
  histories: Map<Carriageway, History> = Map(),
  first_seen: Map<Carriageway, Moment> = Map(),  // Pages that an older version began have none.
}

// The notebook can't be reached, read or saved.
pub data NotebookError { message: Text }

pub fn Notebook.new() -> Notebook { Notebook { pages: Map() } }

pub fn Notebook.carriageways(self) -> List<Carriageway> {
  // Each that has a report is there, and none is there twice.
  claim every carriageway: Carriageway { @page(carriageway).is_empty() or result.has(carriageway) }
  claim every j in 0..result.size {
    every i in 0..j { result[i] != result[j] }
  }

  @pages.keys()
}

pub fn Notebook.page(self, carriageway: Carriageway) -> [Report] {
  if @pages.get(carriageway) is some(page) { page } else { [] }
}

pub fn Notebook.trails_on(self, carriageway: Carriageway) -> List<Trail> {
  if @histories.get(carriageway) is some(history) { history.trails() } else { [] }
}

// Compares the times of their first notes, whenever those arrived, and then their names.
// Carriageways from an older version's notebook have no such time, and all tie, ahead of the rest.
pub fn Notebook.was_seen_before(self, one: Carriageway, other: Carriageway) -> Bool {
  other_at = @first_seen.get(other) else return false
  one_at = @first_seen.get(one) else return true
  (one_at, one.road, Int(one.direction)) < (other_at, other.road, Int(other.direction))
}

// A copy to make a script from, without the stale reports.
pub fn Notebook.recent(self, since: Moment) -> Notebook {
  claim every carriageway: Carriageway {
    result.page(carriageway) == reports.recent(@page(carriageway), since)
  }

  claim every carriageway: Carriageway, place: Int {
    is_closed(result.page(carriageway), place) == is_closed(@page(carriageway), place)
  }

  var pages = Map<Carriageway, List<Report>>()
  for carriageway, page in @pages { pages[carriageway] = reports.recent(page, since) }

  Notebook { pages }
}

pub fn Notebook.add(edit self, note: Note) {
  // A note never touches another road, or the other direction of its own.
  claim every other: Carriageway {
    other == note.carriageway or @page(other) == (old self).page(other)
  }

  // It counts on its own carriageway, but doesn't reopen what has been cleared since.
  claim every place: Int {
    is_blocked(@page(note.carriageway), place)
      == is_blocked((old self).page(note.carriageway) + [note.report], place)
  }

  claim every place: Int, since: Moment {
    is_cleared_since(@page(note.carriageway), place, since)
      == is_cleared_since((old self).page(note.carriageway) + [note.report], place, since)
  }

  // It keeps its delay and cause.
  claim every place: Int, delay: Int {
    is_latest_delay(@page(note.carriageway), place, delay)
      == is_latest_delay((old self).page(note.carriageway) + [note.report], place, delay)
  }

  claim every place: Int, cause: Cause? {
    is_latest_cause(@page(note.carriageway), place, cause)
      == is_latest_cause((old self).page(note.carriageway) + [note.report], place, cause)
  }

  // It counts toward what's closed and why, and no closure or reopening is forgotten.
  claim every place: Int {
    is_closed(@page(note.carriageway), place)
      == is_closed((old self).page(note.carriageway) + [note.report], place)
  }

  claim every place: Int, cause: Cause? {
    is_latest_closure_cause(@page(note.carriageway), place, cause)
      == is_latest_closure_cause((old self).page(note.carriageway) + [note.report], place, cause)
  }

  claim every place: Int, since: Moment {
    is_opened_since(@page(note.carriageway), place, since)
      == is_opened_since((old self).page(note.carriageway) + [note.report], place, since)
  }

  claim every place: Int {
    has_only_plain_delays(@page(note.carriageway), place)
      == has_only_plain_delays((old self).page(note.carriageway) + [note.report], place)
  }

  edit page = @pages.get_or_insert(note.carriageway, [])
  if page.is_empty() or (@first_seen.get(note.carriageway) is some(at) and note.report.at < at) {
    @first_seen[note.carriageway] = note.report.at
  }

  @histories.get_or_insert_by(note.carriageway, () => History.begin(page)).add(note.report)
  reports.record(edit page, note.report)
}
