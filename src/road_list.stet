// The station's list of its roads, which stops a slip from being recorded as a road.
import io
import unicode
import ./notebook { Notebook, NotebookError }
import ./notebook_file { NotebookFile }
import ./notes { InvalidNote, Note }
import ./queues
import ./reports { Report, is_blocked }
import ./roads { Carriageway, Road }

// A road that's `still_blocked` can be cleared though it isn't listed, or it would stay so forever.
pub type RoadList { pub readonly listed: Set<Road>, still_blocked: Set<Road> }

pub data RoadListError { message: Text }

fn RoadList.new(take listed: Set<Road>, notebook: Notebook) -> RoadList {
  claim result.listed == listed

  // **Every recorded blockage can still be cleared.**
  claim every road: Road {
    result.may_clear(road)
      == (listed.has(road) or any carriageway: Carriageway, place: Int {
        carriageway.road == road and is_blocked(notebook.page(carriageway), place)
      })
  }

  strays = notebook.carriageways()
    .filter(each => not listed.has(each.road) and has_blockage(notebook.page(each)))
  RoadList { listed, still_blocked: Set.of(strays.map(each => each.road)) }
}

fn has_blockage(reports: [Report]) -> Bool {
  claim result == any place: Int { is_blocked(reports, place) }

  not queues.find(reports).is_empty()
}

fn RoadList.may_clear(self, road: Road) -> Bool { @listed.has(road) or @still_blocked.has(road) }

pub fn RoadList.check(self, note: Note) {
  claim if @listed.has(note.carriageway.road) { succeeds }
  claim if note.report.condition is :clear { succeeds == @may_clear(note.carriageway.road) }

  road = note.carriageway.road
  is_known = if note.report.condition is :clear { @may_clear(road) } else { @listed.has(road) }
  if not is_known {
    fail InvalidNote { message: "unknown road {road}; it isn't in roads.txt" }
  }
}

// Returns none if the station keeps no list. Otherwise it reads the notebook too.
pub fn load(file: NotebookFile) -> RoadList? {
  listed = try read_names(file)
  RoadList.new(listed, file.load())
}

// Loading in two steps, around input that may take a while. An unlisted road can be cleared if it
// was blocked at the start, even if another desk then gets in first. The names are read at the end.
pub type PendingList { notebook_at_start: Notebook? }

pub fn begin_loading(file: NotebookFile) -> PendingList {
  PendingList { notebook_at_start: if exists(file) { file.load() } else { none } }
}

pub fn PendingList.finish_loading(self, file: NotebookFile) -> RoadList? {
  listed = try read_names(file)
  RoadList.new(listed, @notebook_at_start else file.load())
}

fn path(file: NotebookFile) -> Path { "{file.folder}/roads.txt" }

// A link that leads nowhere counts as a list, which can't be read.
fn exists(file: NotebookFile) -> Bool {
  io.exists(path(file)) catch e {
    fail NotebookError { message: "can't look in the notebook's folder: {e}" }
  }
}

// Returns none if the station keeps no list.
pub fn read_names(file: NotebookFile) -> Set<Road>? {
  if not exists(file) { return none }
  text = io.read_text(path(file)) catch e {
    fail RoadListError { message: "can't read the list of roads: {e}" }
  }

  parse(text)
}

fn parse(text: Str) -> Set<Road> {
  var listed = Set<Road>()
  for index, untrimmed in text.lines() {
    line = unicode.trim(untrimmed)
    if looks_blank(line) or notes.is_comment(line) { continue }
    if not notes.has_line_break(line) and Road.read(line) is some(road) {
      listed.add(road)
    } else {
      fail RoadListError {
        message: "line {index + 1} of roads.txt has a line break or a control character in it",
      }
    }
  }

  if listed.is_empty() { fail RoadListError { message: "roads.txt names no road" } }
  listed
}

fn looks_blank(line: Str) -> Bool {
  line.chars.all(char => char.is_space() or unicode.is_default_ignorable(char))
}
