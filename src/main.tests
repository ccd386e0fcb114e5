// These tests run the real main on a simulated machine. Each begins on 2027-03-01 at 09:00 UTC.
import server/scenarios {
  CommandResult, check_all_or_nothing, check_concurrent, read_file, run_command, write_file,
}

with scenarios

fn at_station(scene: fn()) { scenarios.run(main, autostart: false, scene) }

fn note(line: Str) { expect run_command("note {line}") == CommandResult {} }

// ## Recording notes

test "a file of notes is the same as typing each, even if it's added twice" {
  at_station(() => {
    note("08:00 M6 north J1-J3 10min crash")
    note("08:10 M6 north J2-J3 clear")
    typed = read_file("data/notebook.json")
    expect typed is not none

    write_file(
      "calls",
      "# Ann\r\n08:00 M6 north J1-J3 10min crash\r\n\r\n08:10 M6 north J2-J3 clear",
    )
    for _ in 0..2 {
      expect run_command("BULLETIN_DATA=desk add calls") == CommandResult {}
      expect read_file("desk/notebook.json") == typed
    }
  })
}

test "bad lines are all named, and nothing is recorded" {
  at_station(() => {
    input = concat(["08:00 M6 north J1 10min\n08:10 M6 north J1 claer\n", [0xff]])
    expect run_command("add -", input: input) == CommandResult {
      exit_code: 1,
      stderr: """
        bulletin: no notes were recorded
          line 2: expected a delay such as 25min, or the word clear
          line 3: it isn't UTF-8

        """,
    }

    expect run_command("note 09:30 M6 north J1 10min").exit_code == 1
    expect read_file("data/notebook.json") is none
  })
}

test "a bad command line, file or time zone exits with 2" {
  at_station(() => {
    for arguments in ["", "note", "add missing", "TZ=Nowhere/Land note M6 north J1 5min"] {
      expect run_command(arguments).exit_code == 2
    }
  })
}

test "a damaged notebook is reported and left alone" {
  at_station(() => {
    write_file("data/notebook.json", "\{\}")
    run = run_command("note M6 north J1 10min")
    expect run.exit_code == 3 and run.stderr.contains("the notebook is damaged")
    expect read_file("data/notebook.json") == "\{\}"
  })
}

test "two reporters can add notes at once" {
  at_station(() => check_concurrent("note 08:00 M6 north J1 10min", "note 08:00 M6 north J2 5min"))
}

test "whatever fails, a file's notes are all saved or none are" {
  at_station(() => {
    if each(true, false) { note("07:00 M6 north J1-J4 10min") }
    check_all_or_nothing("add -", input: "08:00 M6 north J1 clear\n08:00 A1 south J2 5min\n")
  })
}

// ## The script

test "the script gives the worst delays first, and keeps directions apart" {
  at_station(() => {
    note("08:00 M6 south J14-J16 10min")
    note("08:05 M6 north J15-J16 20min overturned lorry")
    note("08:20 M6 north J13-J15 35min")
    note("08:30 A38 south J2a 10min roadworks.")
    note("M42 east J1 1min")
    expect run_command("script --top 3").stdout == """
      Here's the latest on the roads.
      M6 northbound, delays of 35 minutes between junctions 13 and 16: overturned lorry.
      A38 southbound, delays of 10 minutes at junction 2A: roadworks.
      M6 southbound, delays of 10 minutes between junctions 14 and 16.
      Elsewhere, we're following 1 other delay.

      """
    expect run_command("script --top {each(4, Int.max_value())}").stdout
      .ends_with("M42 eastbound, delays of 1 minute at junction 1.\n")
  })
}

test "a late note doesn't bring a cleared stretch back into the script" {
  at_station(() => {
    quiet = CommandResult { stdout: "On the roads, no delays are being reported.\n" }
    expect run_command("script") == quiet

    note("08:30 M6 north J1-J4 clear")
    note("08:10 m6 nb J3-J2 20min")
    expect run_command("script") == quiet
  })
}
