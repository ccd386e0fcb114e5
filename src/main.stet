// The command line. README.md describes each command.
import cli
import client
import io
import system
import tasks
import web { Http }
import zone
import ./feed { Feed, FeedError }
import ./note_files
import ./note_time { StationClock }
import ./notebook { NotebookError }
import ./notebook_file { NotebookFile }
import ./notes { InvalidNote }
import ./overruling
import ./road_list { RoadListError }
import ./script
import ./sending

// Every notice goes out by way of `send_due`, and every write is a turn at the notebook.
claim never uses Feed.publish except [sending.send_due]
claim never uses web.Http except [Feed.listing, Feed.publish]
claim never uses files except [files.read, NotebookFile.add]

// **While there's a list, no blockage is recorded for a road that isn't on it.**
claim before NotebookFile.add(_, added) {
  last road_list.read_names returned found and every note in added {
    if found is some(listed) and note.report.condition is not :clear {
      listed.has(note.carriageway.road)
    }
  }
}

// No blockage is recorded with text so long that it could make the feed's listing unreadable.
claim before NotebookFile.add(_, added) {
  every note in added { note.is_short_enough() }
}

// Turns reporters' road notes into public incidents and a broadcast script.
type Command =
  // record one note: [TIME] ROAD DIRECTION JUNCTIONS
  // (DELAY [CAUSE] | closed [DELAY] [CAUSE] | open DELAY [CAUSE] | clear)
  | note(words: Words)
  // record a file of notes, one on each line, each with its date and time
  | add(file: cli.FileOrDash)
  | send(SendOptions)      // bring the feed at FEED_URL up to date
  | script(ScriptOptions)  // print the script for the next broadcast

Command is cli.Cli

data SendOptions is cli.Cli {
  every: Interval?,  // keep running, and send again after this long, as in 30s
}

type Interval = Duration where it > 0s, "must be more than 0s"

data ScriptOptions {
  top: script.ItemLimit = 5,  // how many incidents to read out, though every closure is read
  // pass over notes from before this time, as in 06:00, though every closure is read
  since: Text?,
}

ScriptOptions is cli.Cli { since as "--since TIME" }

type Words = List<Text> where it.size > 0

table Trouble | exit_code: u8 {
  bad_note    | 1
  bad_setup   | 2
  notebook    | 3
  feed        | 4
}

data Failure { trouble: Trouble, message: Text }

fn bad_setup(message: Str) -> Failure { Failure { trouble: :bad_setup, message } }

fn feed_out_of_date(reason: FeedError) -> Failure {
  Failure { trouble: :feed, message: "the feed may be out of date: {reason}" }
}

fn station_clock() -> StationClock {
  local = zone.local(system.time_zone()) catch e { fail bad_setup("{e}") }

  StationClock { now: Clock.now(), zone: local }
}

fn add_note(file: NotebookFile, line: Str) {
  // **When a note succeeds in silence, its whole stretch is as it said.** Otherwise there's a
  // warning.
  claim if succeeds {
    any NotebookFile.add(_, added) returned saved {
      added is [recorded]
        and recorded.report.holds(saved.page(recorded.carriageway)) == (io.print_error never called)
    }
  }

  clock = station_clock()
  known_roads = road_list.load(file)
  note = notes.parse_live(line, clock)
  if known_roads is some(list) { list.check(note) }
  saved = file.add([note])
  if overruling.find(note.report, saved.page(note.carriageway)) is some(found) {
    io.print_error(
      "bulletin: overruled by another note: "
        + "{note.carriageway} is {found.phrase} within {note.report.stretch}"
    )
  }
}

fn add_notes(file: NotebookFile, source: Path?) {
  pending_roads = road_list.begin_loading(file)
  lines = note_files.read_lines(source) catch e { fail bad_setup("{e}") }

  // These are read last, because someone may have been typing those lines for a while.
  clock = station_clock()
  known_roads = pending_roads.finish_loading(file)
  _ = file.add(note_files.parse(lines, clock, known_roads))
}

fn send(file: NotebookFile, interval: Interval?) {
  public = Feed.configured() catch e { fail bad_setup("{e}") }
  with Http = client.new_pool(quiet: true) {
    if interval is some(pause) { return keep_sending(public, file, pause) }
    sending.catch_up(public, file) catch FeedError(e) { fail feed_out_of_date(e) }
  }
}

// Runs until it's stopped. A failure is reported when it begins or changes, and not at every try,
// though `catch_up` names a rejected notice each time.
fn keep_sending(public: Feed, file: NotebookFile, pause: Interval) {
  var last_problem: Text? = none
  loop {
    var problem: Text? = none
    sending.catch_up(public, file) catch e {
      problem = match e {
        FeedError(reason) => feed_out_of_date(reason).message
        NotebookError(reason) => reason.message
      }
    }

    if problem != last_problem {
      io.print_error("bulletin: {problem else "the feed is up to date again"}")
    }

    last_problem = problem
    if tasks.sleep(pause) is not :woke { return }
  }
}

fn print_script(file: NotebookFile, options: ScriptOptions) {
  // **Printing a script changes nothing,** with `--since` or without.
  claim never uses files except [files.read]
  claim never uses network

  lines = if options.since is some(word) {
    clock = station_clock()
    since = clock.read(word.trim()) catch problem { fail bad_setup(problem.message) }

    script.write_recent(file.load(), options.top, since)
  } else {
    script.write(file.load(), options.top)
  }

  for line in lines { Console.print(line) }
}

fn run(command: Command) {
  file = NotebookFile.configured() catch e { fail bad_setup("{e}") }
  {
    match command {
      :note(words) => add_note(file, words.join(" "))
      :add(source) => add_notes(file, source.path())
      :send(options) => send(file, options.every)
      :script(options) => print_script(file, options)
    }
  } catch problem {
    fail match problem {
      InvalidNote(e) => Failure { trouble: :bad_note, message: e.message }
      RoadListError(e) => bad_setup(e.message)
      NotebookError(e) => Failure { trouble: :notebook, message: e.message }
      Failure(failure) => failure
    }
  }
}

fn main() -> u8 {
  command = cli.read<Command>("bulletin") catch e { return cli.report(e) }
  run(command) catch failure {
    io.print_error("bulletin: {failure.message}")
    return failure.trouble.exit_code
  }

  0
}
