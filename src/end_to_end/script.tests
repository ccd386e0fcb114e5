// `script`: which incidents are read out, in what order and words.
import server/scenarios { CommandResult, Peers, run_command, write_file }
import ./station { FakeFeed, at_station, note, overruled_note, script_lines }

with scenarios
with Peers = FakeFeed.new()

test "the script gives the worst delays first, and keeps directions apart" {
  at_station(() => {
    note("08:00 M6 south J14-J16 10min")
    note("08:05 M6 north J15-J16 20min overturned lorry")
    note("08:20 M6 north J13-J15 35min")
    note("08:30 A38 south J2a 10min roadworks.")
    note("M42 east J1 1min")
    expect run_command("script --top 3").stdout == """
      Here's the latest on the roads.
      M6 northbound, delays of 35 minutes between junctions 13 and 16: overturned lorry.
      A38 southbound, delays of 10 minutes at junction 2A: roadworks.
      M6 southbound, delays of 10 minutes between junctions 14 and 16.
      Elsewhere, we're following 1 other delay.

      """
    expect run_command("script --top {each(4, Int.max_value())}").stdout
      .ends_with("M42 eastbound, delays of 1 minute at junction 1.\n")
  })
}

test "the script follows a morning's closures, whatever order their notes come in" {
  at_station(() => {
    closing = """
      2026-06-01T07:50 M6 south J16-J14 60min breakdown
      2026-06-01T08:00 M6 south J16-J14 closed lorry fire
      2026-06-01T08:02 M6 south J12 CLOSED
      2026-06-01T08:10 M6 south J18-J12 45min heavy traffic
      2026-06-01T08:05 M6 north J14-J16 90min onlookers
      2026-06-01T07:00 A34 east J3 30min
      2026-06-01T07:30 A34 east J3 closed flooding
      2026-06-01T08:00 M5 north J1-J3 closed 50min crash
      2026-06-01T08:00 M5 north J2 open 10min
      2026-06-01T08:00 M42 south J7-J8 20min closed
      """
    expect run_command("add -", input: closing) == CommandResult {}
    expect run_command("script --top 2").stdout.lines() == [
      "Here's the latest on the roads.",
      "M5 northbound, closed between junctions 1 and 2 and between junctions 2 and 3, "
        + "with delays of 50 minutes between junctions 1 and 3: crash.",
      "M6 southbound, closed at junction 12 and between junctions 14 and 16, "
        + "with delays of 45 minutes between junctions 12 and 18: lorry fire.",
      "A34 eastbound, closed at junction 3: flooding.",
      "Elsewhere, we're following 2 other delays.",
    ]

    overruled_note("2026-06-01T07:59 M6 south J16-J14 open 5min")
    run = run_command("note 2026-06-01T09:30 M5 north J1-J3 open")
    expect run.exit_code == 1 and run.stdout == "" and run.stderr.contains("clear")

    reopening = """
      2026-06-01T09:00 M6 south J18-J12 open 15min
      2026-06-01T08:55 M6 south J16-J14 closed
      2026-06-01T09:00 M5 north J1-J2 clear
      2026-06-01T08:30 M5 north J1-J2 closed
      2026-06-01T09:00 A34 east J3 clear
      """
    expect run_command("add -", input: reopening) == CommandResult {}
    overruled_note("2026-06-01T08:58 M6 south J13 closed")
    expect run_command("script --top 4").stdout.lines() == [
      "Here's the latest on the roads.",
      "M5 northbound, closed between junctions 2 and 3, "
        + "with delays of 50 minutes between junctions 2 and 3: crash.",
      "M6 northbound, delays of 90 minutes between junctions 14 and 16: onlookers.",
      "M42 southbound, delays of 20 minutes between junctions 7 and 8: closed.",
      "M6 southbound, delays of 15 minutes between junctions 12 and 18: heavy traffic.",
    ]
  })
}

test "the script follows a morning's calls, and not the notes that were refused" {
  at_station(() => {
    calls = """
      # The morning's calls

      2026-06-01T05:00 A38 sb J2a closed flooding
      2026-06-01T05:30 A38 sb J2a closed for 20 minutes
      2026-06-01T08:00 M25 acw J11-J9 30min
      2026-06-01T08:00 M25 clockwise J10A clear
      2026-06-01T08:00 M25 cw J9-J11 30min fog!
      2026-06-01T05:00 M4 westbound J3 1min
      2026-06-01T08:00 M4 eb J1-J2 2min
      2026-06-01T08:00 M4 eb J3-J4 1min

      """
    write_file("calls.txt", calls.replace("\n", "\r\n"))
    expect run_command("add calls.txt") == CommandResult {}

    run = run_command("note 2026-06-01T08:10 M25 cw J30-J2 90min")
    expect run.exit_code == 1 and run.stdout == "" and run.stderr.contains("clockwise")
    undated = "2026-06-01T08:10 M1 north J1 90min\n08:15 M1 north J2 90min\n"
    added = run_command("add -", input: undated)
    expect added.exit_code == 1 and added.stdout == "" and added.stderr.contains("date")

    delays: List<Text> = [
      "M25 clockwise, delays of 30 minutes between junctions 9 and 10A: fog!",
      "M25 clockwise, delays of 30 minutes between junctions 10A and 11: fog!",
      "M25 anticlockwise, delays of 30 minutes between junctions 9 and 11.",
      "M4 eastbound, delays of 2 minutes between junctions 1 and 2.",
    ]
    (options, cause, last_line) = each(
      ("", "for 20 minutes", "Elsewhere, we're following 2 other delays."),
      (
        "--since 2026-06-01T06:00 --top 9",
        "flooding",
        "M4 eastbound, delays of 1 minute between junctions 3 and 4.",
      ),
    )
    opening: List<Text> = [
      "Here's the latest on the roads.",
      "A38 southbound, closed at junction 2A: {cause}.",
    ]
    expect script_lines(options) == opening + delays + [last_line]
  })
}

test "the script reads out five delays unless it's told otherwise" {
  at_station(() => {
    for junction in 1..=7 { note("M6 north J{junction} {junction}min") }
    expect run_command("script").stdout
      .ends_with("at junction 3.\nElsewhere, we're following 2 other delays.\n")
  })
}
