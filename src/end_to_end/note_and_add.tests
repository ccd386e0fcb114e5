// `note` and `add`: what they record, and what they refuse.
import server/scenarios { CommandResult, Peers, read_file, run_command, wait, write_file }
import ./station { FakeFeed, at_station, note, script_lines }

with scenarios
with Peers = FakeFeed.new()

test "a file of notes is the same as typing each, even if it's added twice" {
  at_station(() => {
    note("08:00 M6 north J1-J3 10min crash")
    note("08:10 M6 north J2-J3 clear")
    typed = read_file("data/notebook.json")
    expect typed is not none

    write_file(
      "calls",
      "# Ann\r\n2027-03-01T08:00 M6 north J1-J3 10min crash\r\n\r\n2027-03-01T08:10 M6 north J2-J3 clear",
    )
    for _ in 0..2 {
      expect run_command("BULLETIN_DATA=desk add calls") == CommandResult {}
      expect read_file("desk/notebook.json") == typed
    }
  })
}

test "bad lines are all named, and nothing is recorded" {
  at_station(() => {
    input =
      concat(["2027-03-01T08:00 M6 north J1 10min\n2027-03-01T08:10 M6 north J1 claer\n", [0xff]])
    expect run_command("add -", input: input) == CommandResult {
      exit_code: 1,
      stderr: """
        bulletin: no notes were recorded
          line 2: expected a delay such as 25min, or the word clear
          line 3: it isn't UTF-8

        """,
    }

    expect run_command("note 09:30 M6 north J1 10min").exit_code == 1
    expect read_file("data/notebook.json") is none
  })
}

test "a note in a file can't reopen a road by leaving out its time" {
  at_station(() => {
    note("08:30 M6 north J1 clear")
    saved = read_file("data/notebook.json")
    run = run_command("add -", input: "M6 north J1 10min\n")
    expect run.exit_code == 1 and run.stderr.contains("line 1: expected a time")
    expect read_file("data/notebook.json") == saved
  })
}

test "yesterday's file can't reopen a road by leaving out its date" {
  at_station(() => {
    write_file("calls", "08:10 M6 north J1 10min\n")
    note("08:30 M6 north J1 clear")
    wait(24h)
    run = run_command("add calls")
    expect run_command("script").stdout == "On the roads, no delays are being reported.\n"
    expect run.exit_code == 1 and run.stderr.contains("line 1: a time in a file needs its date")
  })
}

test "a note isn't lost in the cause or the comment on the line before" {
  at_station(() => {
    first = each("2027-03-01T08:00 M6 north J1 10min", "# Ann")
    run = run_command("add -", input: "{first}\r2027-03-01T08:10 M6 north J1 clear\r")
    expect run.exit_code == 1 and run.stderr.contains("line 1: there's a line break")
    expect read_file("data/notebook.json") is none
  })
}

test "a mistyped delay isn't read out as a closure's cause" {
  at_station(() => {
    run = run_command("note 2026-06-01T08:00 M6 north J1 closed 20mins crash")
    expect run.exit_code == 1 and run.stdout == "" and run.stderr.contains("25min")

    slip = "2026-06-01T08:00 M5 south J4 10min\n2026-06-01T08:01 M6 north J3 closed 20 min crash\n"
    added = run_command("add -", input: slip)
    expect added.exit_code == 1 and added.stdout == "" and added.stderr.contains("25min")

    input = """
      2026-06-01T08:02 M6 north J5 closed 20min 2 lorries
      2026-06-01T08:03 M6 north J7 closed two lorries in lane 1
      """
    expect run_command("add -", input: input) == CommandResult {}
    expect script_lines("") == [
      "Here's the latest on the roads.",
      "M6 northbound, closed at junction 5, with delays of 20 minutes at junction 5: 2 lorries.",
      "M6 northbound, closed at junction 7: two lorries in lane 1.",
    ]
  })
}

test "a cause of over 200 characters is refused" {
  at_station(() => {
    run = run_command("note 2026-06-01T08:21 M6 south J4 50min {"x".repeat(201)}")
    expect run.exit_code == 1 and run.stderr.contains("too long")
    added = run_command("add -", input: "2026-06-01T08:21 M6 south J4 50min {"x".repeat(201)}")
    expect added.exit_code == 1 and added.stderr.contains("too long")
    expect read_file("data/notebook.json") is none

    note("2026-06-01T08:20 great north road east J2-J3 10min {"é".repeat(200)}")
    expect run_command("script").stdout.lines()[1]
      == "GREAT NORTH ROAD eastbound, delays of 10 minutes between junctions 2 and 3: "
        + "{"é".repeat(200)}."
  })
}
