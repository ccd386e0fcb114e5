// The warning that `note` prints when another note overrules it.
import tasks
import server/scenarios { CommandResult, Peers, run_command, write_file }
import /src/samples { Call }
import /src/slow_model { Cell, model_strip }
import ./station { FakeFeed, at_station, note }

with scenarios
with Peers = FakeFeed.new()

test "a reporter is told when an all-clear loses" {
  at_station(() => {
    note("2026-06-01T08:15:10Z M6 north J5-J6 20min spill")
    if each(false, true) { write_file("data/roads.txt", "Great North Road\n") }
    expect run_command("note 2026-06-01T08:15:00Z M6 north J4-J7 clear") == CommandResult {
      stderr: "bulletin: overruled by another note: M6 northbound is still blocked within J4-J7\n",
    }

    expect run_command("script").stdout
      .ends_with("M6 northbound, delays of 20 minutes between junctions 5 and 6: spill.\n")
  })
}

test "a reporter is told how a closure or a reopening has lost" {
  at_station(() => {
    (newer, late, found) = each(
      ("open 5min", "closed", "still open, not closed,"),
      ("clear", "closed", "still clear, not closed,"),
      ("closed", "open 5min", "still closed"),
      ("clear", "open 5min", "still clear"),
      ("closed", "clear", "still blocked"),
    )
    note("08:30 M6 north J5 {newer}")
    expect run_command("note 08:20 M6 north J4-J7 {late}") == CommandResult {
      stderr: "bulletin: overruled by another note: M6 northbound is {found} within J4-J7\n",
    }
  })
}

test "of several reporters at once, just those who lose are told" {
  at_station(() => {
    note("08:30 M6 north J1 5min")
    lines = ["08:20 M6 north J1-J2 clear", "08:20 M6 north J3 clear", "08:40 M6 north J1 9min"]
    runs = simulate(only: [], () => tasks.map(lines, line => run_command("note {line}")))
    expect runs[0].exit_code == 0 and runs[0].stderr.contains("overruled")
    expect runs[1..].all(run => run == CommandResult {})
  })
}

type Calls = List<Call> where it.size <= 12

fn contradiction(said: Str, cells: [Cell]) -> Text? {
  if said == "clear" {
    return if cells.any(cell => cell.is_blocked()) { "blocked" } else { none }
  }

  if said == "open 5min" and cells.any(cell => cell.is_closed) { return "closed" }
  if not cells.all(cell => cell.is_blocked()) { return "clear" }
  if said == "closed" and not cells.all(cell => cell.is_closed) { "open" } else { none }
}

test "a note is silent just when its whole stretch is as it said" (calls: Calls) {
  at_station(() => {
    var lines = List<Text>()
    for index, call in calls {
      to = call.from + call.length
      said = match (call.sight, call.lanes) {
        (:clear, _) => "clear"
        (_, :unstated) => "5min"
        (_, :closed) => "closed"
        (_, :open) => "open 5min"
      }

      lines.push("2027-03-01T08:0{call.minute} M6 north J{call.from}-J{to} {said}")
      run = run_command("note {lines[index]}")
      expect run.exit_code == 0 and run.stdout == ""

      if contradiction(said, model_strip(calls[..index + 1])[2 * call.from..=2 * to])
          is some(found) {
        expect run.stderr.lines().size == 1 and run.stderr.contains("overruled")
        expect run.stderr.contains("M6 northbound is still {found}")
      } else {
        expect run.stderr == ""
      }
    }

    expect run_command("add -", input: lines.join("\n")) == CommandResult {}
  })
}
