// Reaches, reads and saves the notebook's file.
import io
import settings
import ./notebook { Notebook, NotebookError, decode, encode }
import ./notes { Note }
import ./trails

// `is_named` says that BULLETIN_DATA gave the folder.
pub type NotebookFile { pub readonly folder: Path, is_named: Bool }

pub fn NotebookFile.configured() -> NotebookFile {
  named = settings.path("BULLETIN_DATA")
  NotebookFile { is_named: named is not none, folder: named else "data" }
}

fn NotebookFile.path(self) -> Path { "{@folder}/notebook.json" }

// Fails if there may be a notebook that's out of reach, as it is behind a broken link.
pub fn NotebookFile.check_reachable(self) { _ = @locate() }

// Returns none only if no notebook has been begun, and fails if one may be out of reach.
fn NotebookFile.locate(self) -> Path? {
  {
    if io.stat(@path()) is not none { return @path() }
    if not @is_named and not io.exists(@folder) { return none }

    // The open folder is asked, since its path could break at any moment.
    folder = io.Folder.open_to_read(@folder) catch io.Error { reason: :missing, .. } {
      fail out_of_reach(@folder)
    }

    if not folder.exists("notebook.json") { return none }
    if io.stat(@path()) is none { fail out_of_reach(@path()) }
    @path()
  } catch io.Error(e) {
    fail NotebookError { message: "can't read the notebook: {e}" }
  }
}

fn out_of_reach(path: Path) -> NotebookError {
  reason = if io.exists(path) {
    "is a link that leads nowhere"
  } else {
    "isn't there, or a link on the way to it leads nowhere"
  }

  NotebookError { message: "can't reach the notebook: {path} {reason}" }
}

// What the file held at one moment. Comparing two is far quicker than decoding one.
pub type Snapshot { contents: List<u8>? }

pub fn NotebookFile.snapshot(self) -> Snapshot {
  path = @locate() else return Snapshot { contents: none }
  contents = io.read(path) catch e {
    fail NotebookError { message: "can't read the notebook: {e}" }
  }

  Snapshot { contents }
}

pub fn Snapshot.notebook(self) -> Notebook { decode(@contents) }

pub fn NotebookFile.load(self) -> Notebook { @snapshot().notebook() }

// Saves all of the notes or none of them, and returns the notebook as it was saved. Runs that add
// at the same time take turns.
pub fn NotebookFile.add(self, notes: [Note]) -> Notebook {
  var notebook = Notebook.new()
  {
    io.make_folders(@folder) catch io.Error { reason: :missing, .. } { fail out_of_reach(@folder) }

    // A second notebook mustn't be begun at the end of a link that's broken, or breaks while this
    // run waits its turn.
    @check_reachable()
    io.update(@path(), contents => {
      if contents is none { @check_reachable() }
      notebook = decode(contents)

      // In this order, none of a long file's notes makes another too late for the trails.
      for note in notes.sorted_by(note => trails.order_of_events(note.report)) {
        notebook.add(note)
      }

      encode(notebook)
    })
  } catch io.Error(e) {
    fail NotebookError { message: "can't save the notebook: {e}" }
  }

  notebook
}
