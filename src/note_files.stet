// Reads a file of notes, one on each line, for `add`.
import io
import ./note_time { StationClock }
import ./notes { InvalidNote, Note }
import ./road_list { RoadList }

// Reads standard input if there's no source.
pub fn read_lines(source: Path?) -> List<List<u8>> {
  var lines = List<List<u8>>()
  io.reader_or_stdin(source).each_line(line => lines.push(line))
  lines
}

// One bad line refuses the whole file, since it may be the all-clear for a line that's good.
pub fn parse(lines: [List<u8>], clock: StationClock, known_roads: RoadList?) -> List<Note> {
  var parsed = List<Note>(), complaints = ""
  for index, line in lines {
    found = parse_line(line, clock, known_roads) catch e {
      complaints.add("\n  line {index + 1}: {e.message}")
      continue
    }

    if take found is some(note) { parsed.push(note) }
  }

  if not complaints.is_empty() {
    fail InvalidNote { message: "no notes were recorded{complaints}" }
  }

  parsed
}

// Returns none for a blank line or a comment.
fn parse_line(bytes: [u8], clock: StationClock, known_roads: RoadList?) -> Note? {
  line = bytes.trim().utf8() else fail InvalidNote { message: "it isn't UTF-8" }
  if line.is_empty() or notes.is_comment(line) { return none }

  note = notes.parse(line, clock)
  if known_roads is some(list) { list.check(note) }
  note
}
