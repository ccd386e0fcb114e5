// The station's saved reports, kept apart by carriageway.
import io
import json { Json }
import settings
import ./notes { Note }
import ./reports {
  Cause, Report, has_only_plain_delays, is_blocked, is_cleared_since, is_closed, is_latest_cause,
  is_latest_closure_cause, is_latest_delay, is_opened_since,
}
import ./roads { Carriageway, Road }
import ./trails { History, Trail }

pub type Notebook {
  pages: Map<Carriageway, List<Report>>,
  histories: Map<Carriageway, History> = Map(),
  first_seen: Map<Carriageway, Moment> = Map(),  // Pages that an older version began have none.
}

Notebook is Json {
  is_saved = true
  version = 3

  fn upgrade(take old: NotebookV2) -> Notebook {
    var histories = Map<Carriageway, History>()
    for carriageway, page in old.pages {
      if old.trails.get(carriageway) is some(known) {
        histories[carriageway] = History.resume(page, known)
      }
    }

    Notebook { pages: old.pages, histories }
  }
}

// This version's trails followed the notes in the order that they arrived.
data NotebookV2 {
  pages: Map<Carriageway, List<Report>>,
  trails: Map<Carriageway, List<Trail>> = Map(),
}

NotebookV2 is Json {
  version = 2

  fn upgrade(take old: NotebookV1) -> NotebookV2 {
    var pages = Map<Carriageway, List<Report>>()
    for (carriageway, page) in old.pages { pages.get_or_insert(carriageway, []).extend(page) }

    // Pages that are joined have other queues, whose trails begin at the next note.
    NotebookV2 {
      pages,
      trails: if pages.size == old.pages.size { Map.of_pairs(old.trails) } else { Map() },
    }
  }
}

// This version could have a road twice, under names that look the same.
data NotebookV1 is Json {
  pages: List<(Carriageway, List<Report>)>,
  trails: List<(Carriageway, List<Trail>)> = [],
}

pub fn Notebook.new() -> Notebook { Notebook { pages: Map() } }

pub fn Notebook.carriageways(self) -> List<Carriageway> {
  // Each that has a report is there, and none is there twice.
  claim every carriageway: Carriageway { @page(carriageway).is_empty() or result.has(carriageway) }
  claim every j in 0..result.size {
    every i in 0..j { result[i] != result[j] }
  }

  @pages.keys()
}

pub fn Notebook.page(self, carriageway: Carriageway) -> [Report] {
  if @pages.get(carriageway) is some(page) { page } else { [] }
}

pub fn Notebook.trails_on(self, carriageway: Carriageway) -> List<Trail> {
  if @histories.get(carriageway) is some(history) { history.trails() } else { [] }
}

// Sorts carriageways by the time of their first note, whenever that arrived, and then by name.
// Those from an older version's notebook all tie, ahead of the rest.
pub fn Notebook.seniority(self, carriageway: Carriageway) -> List<(Moment, Road, Int)> {
  at = @first_seen.get(carriageway) else return []
  [(at, carriageway.road, Int(carriageway.direction))]
}

// A copy to make a script from, without the stale reports.
pub fn Notebook.recent(self, since: Moment) -> Notebook {
  claim every carriageway: Carriageway {
    result.page(carriageway) == reports.recent(@page(carriageway), since)
  }

  claim every carriageway: Carriageway, place: Int {
    is_closed(result.page(carriageway), place) == is_closed(@page(carriageway), place)
  }

  var pages = Map<Carriageway, List<Report>>()
  for carriageway, page in @pages { pages[carriageway] = reports.recent(page, since) }

  Notebook { pages }
}

pub fn Notebook.add(edit self, note: Note) {
  // A note never touches another road, or the other direction of its own.
  claim every other: Carriageway {
    other == note.carriageway or @page(other) == (old self).page(other)
  }

  // It counts on its own carriageway, but doesn't reopen what has been cleared since.
  claim every place: Int {
    is_blocked(@page(note.carriageway), place)
      == is_blocked((old self).page(note.carriageway) + [note.report], place)
  }

  claim every place: Int, since: Moment {
    is_cleared_since(@page(note.carriageway), place, since)
      == is_cleared_since((old self).page(note.carriageway) + [note.report], place, since)
  }

  // It keeps its delay and cause.
  claim every place: Int, delay: Int {
    is_latest_delay(@page(note.carriageway), place, delay)
      == is_latest_delay((old self).page(note.carriageway) + [note.report], place, delay)
  }

  claim every place: Int, cause: Cause? {
    is_latest_cause(@page(note.carriageway), place, cause)
      == is_latest_cause((old self).page(note.carriageway) + [note.report], place, cause)
  }

  // It counts toward what's closed and why, and no closure or reopening is forgotten.
  claim every place: Int {
    is_closed(@page(note.carriageway), place)
      == is_closed((old self).page(note.carriageway) + [note.report], place)
  }

  claim every place: Int, cause: Cause? {
    is_latest_closure_cause(@page(note.carriageway), place, cause)
      == is_latest_closure_cause((old self).page(note.carriageway) + [note.report], place, cause)
  }

  claim every place: Int, since: Moment {
    is_opened_since(@page(note.carriageway), place, since)
      == is_opened_since((old self).page(note.carriageway) + [note.report], place, since)
  }

  claim every place: Int {
    has_only_plain_delays(@page(note.carriageway), place)
      == has_only_plain_delays((old self).page(note.carriageway) + [note.report], place)
  }

  edit page = @pages.get_or_insert(note.carriageway, [])
  if page.is_empty() or (@first_seen.get(note.carriageway) is some(at) and note.report.at < at) {
    @first_seen[note.carriageway] = note.report.at
  }

  @histories.get_or_insert_by(note.carriageway, () => History.begin(page)).add(note.report)
  reports.record(edit page, note.report)
}

pub data NotebookError { message: Text }

// `is_named` says that BULLETIN_DATA gave the folder.
pub type NotebookFile { pub readonly folder: Path, is_named: Bool }

pub fn NotebookFile.configured() -> NotebookFile {
  named = settings.path("BULLETIN_DATA")
  NotebookFile { is_named: named is not none, folder: named else "data" }
}

fn NotebookFile.path(self) -> Path { "{@folder}/notebook.json" }

// Returns false only if no notebook has been begun, and fails if one may be out of reach.
pub fn NotebookFile.exists(self) -> Bool {
  {
    if io.stat(@path()) is not none { return true }
    if not @is_named and not io.exists(@folder) { return false }

    // The open folder is asked, since its path could break at any moment.
    folder = io.Folder.open_to_read(@folder) catch io.Error { reason: :missing, .. } {
      fail out_of_reach(@folder)
    }

    if not folder.exists("notebook.json") { return false }
    if io.stat(@path()) is none { fail out_of_reach(@path()) }
    true
  } catch io.Error(e) {
    fail NotebookError { message: "can't read the notebook: {e}" }
  }
}

fn out_of_reach(path: Path) -> NotebookError {
  reason = if io.exists(path) {
    "is a link that leads nowhere"
  } else {
    "isn't there, or a link on the way to it leads nowhere"
  }

  NotebookError { message: "can't reach the notebook: {path} {reason}" }
}

// What the file held at one moment. Comparing two is far quicker than decoding one.
pub type Snapshot { contents: List<u8>? }

pub fn NotebookFile.snapshot(self) -> Snapshot {
  if not @exists() { return Snapshot { contents: none } }
  contents = io.read(@path()) catch e {
    fail NotebookError { message: "can't read the notebook: {e}" }
  }

  Snapshot { contents }
}

pub fn Snapshot.notebook(self) -> Notebook {
  if @contents is some(saved) { decode(saved) } else { Notebook.new() }
}

pub fn NotebookFile.load(self) -> Notebook { @snapshot().notebook() }

// Saves all of the notes or none of them, and returns the notebook as it was saved. Runs that add
// at the same time take turns.
pub fn NotebookFile.add(self, notes: [Note]) -> Notebook {
  var notebook = Notebook.new()
  {
    io.make_folders(@folder) catch io.Error { reason: :missing, .. } { fail out_of_reach(@folder) }

    // A second notebook mustn't be begun at the end of a link that's broken, or breaks while this
    // run waits its turn.
    _ = @exists()
    io.update(@path(), contents => {
      if contents is none { _ = @exists() }
      notebook = if contents is some(saved) { decode(saved) } else { Notebook.new() }

      // In this order, none of a long file's notes makes another too late for the trails.
      for note in notes.sorted_by(note => trails.order_of_events(note.report)) {
        notebook.add(note)
      }

      json.encode(notebook).into_bytes()
    })
  } catch io.Error(e) {
    fail NotebookError { message: "can't save the notebook: {e}" }
  }

  notebook
}

fn decode(saved: [u8]) -> Notebook {
  json.decode_saved<Notebook>(saved) catch e {
    fail NotebookError { message: "the notebook is damaged: {e}" }
  }
}
