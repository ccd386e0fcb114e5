// `script --since`, which leaves out stale reports.
import server/scenarios { CommandResult, Peers, read_file, run_command, write_file }
import ./station { FakeFeed, at_station, note, script_lines, sent }

with scenarios
with Peers = FakeFeed.new()

test "with --since, the script is made from what was seen then or later" {
  at_station(() => {
    early = """
      2026-03-01T08:00 M6 north J12-J16 90min crash
      2026-06-01T08:00 M6 north J13-J16 5min
      2026-06-01T05:00 M5 south J9-J1 60min roadworks
      2026-06-01T07:00 M5 south J2-J1 20min
      2026-06-01T07:30 M5 south J9-J6 30min breakdown
      2026-06-01T06:59 A34 east J3 45min flooding
      2026-06-01T07:45 M42 south J8-J7 closed lorry fire
      """
    expect run_command("add -", input: early) == CommandResult {}
    expect script_lines("--since 2026-06-01T07:00") == [
      "Here's the latest on the roads.",
      "M42 southbound, closed between junctions 7 and 8: lorry fire.",
      "M5 southbound, delays of 30 minutes between junctions 6 and 9: breakdown.",
      "M5 southbound, delays of 20 minutes between junctions 1 and 2.",
      "M6 northbound, delays of 5 minutes between junctions 13 and 16.",
    ]

    expect script_lines("--top 2 --since 2026-06-01T07:01") == [
      "Here's the latest on the roads.",
      "M42 southbound, closed between junctions 7 and 8: lorry fire.",
      "M5 southbound, delays of 30 minutes between junctions 6 and 9: breakdown.",
      "Elsewhere, we're following 1 other delay.",
    ]

    expect script_lines("") == [
      "Here's the latest on the roads.",
      "M42 southbound, closed between junctions 7 and 8: lorry fire.",
      "M6 northbound, delays of 90 minutes between junctions 12 and 16: crash.",
      "M5 southbound, delays of 60 minutes between junctions 1 and 9: roadworks.",
      "A34 eastbound, delays of 45 minutes at junction 3: flooding.",
    ]

    late = """
      2026-06-01T08:30 M42 south J8-J7 clear
      2026-06-01T08:10 M6 north J15-J16 clear
      2026-06-01T06:30 M6 north J10-J13 70min spillage
      """
    expect run_command("add -", input: late) == CommandResult {}
    expect script_lines("--since 2026-06-01T07:30") == [
      "Here's the latest on the roads.",
      "M5 southbound, delays of 30 minutes between junctions 6 and 9: breakdown.",
      "M6 northbound, delays of 5 minutes between junctions 13 and 15.",
    ]

    expect script_lines("--since 2026-06-01T08:01")
      == ["On the roads, we have no recent reports of delays."]
  })
}

test "with --since, a closure is still read until it's lifted, but not its old delay" {
  at_station(() => {
    note("2026-06-01T05:00 A34 east J3 closed 50min flooding")
    note("08:00 M6 north J1 5min")
    expect script_lines("--since 06:00 --top 1") == [
      "Here's the latest on the roads.",
      "A34 eastbound, closed at junction 3: flooding.",
      "Elsewhere, we're following 1 other delay.",
    ]

    note("05:00 A34 east J3 open 10min")
    expect script_lines("--since 06:00")[1..]
      == ["M6 northbound, delays of 5 minutes at junction 1."]
  })
}

test "with --since, a closure that's confirmed isn't blamed on something else" {
  at_station(() => {
    input = """
      2026-06-01T05:00 M6 north J14-J16 closed 90min lorry fire
      2026-06-01T07:00 M6 north J14-J16 closed
      2026-06-01T07:00 M6 north J12-J14 10min broken-down van
      2026-06-01T05:00 M5 south J2-J1 closed flooding
      2026-06-01T05:30 M5 south J2-J1 open 10min
      2026-06-01T07:00 M5 south J2-J1 closed 30min
      2026-06-01T05:00 A34 east J3 closed crash
      2026-06-01T07:00 A34 east J3 closed barrier repairs
      2026-06-01T05:30 M42 south J8 closed diesel spill
      2026-06-01T05:00 M42 south J8 closed crash
      2026-06-01T07:00 M42 south J8 closed
      2026-06-01T07:10 M42 south J8 5min heavy traffic
      """
    expect run_command("add -", input: input) == CommandResult {}
    expect script_lines("--since 2026-06-01T06:00") == [
      "Here's the latest on the roads.",
      "M5 southbound, closed between junctions 1 and 2, "
        + "with delays of 30 minutes between junctions 1 and 2.",
      "M6 northbound, closed between junctions 14 and 16, "
        + "with delays of 10 minutes between junctions 12 and 16: lorry fire.",
      "M42 southbound, closed at junction 8, with delays of 5 minutes at junction 8: diesel spill.",
      "A34 eastbound, closed at junction 3: barrier repairs.",
    ]
  })
}

test "a confirmed closure keeps a cause that an older version took, unless it has minutes" {
  at_station(() => {
    saved = `{"stet_version":2,"pages":[[{"road":"M6","direction":"north"},[`
      + `{"at":"2026-06-01T05:00:00.000Z","stretch":{"from":"J1","to":"J1"},`
      + `"condition":{"closed":{"cause":"20mins crash"}}},`
      + `{"at":"2026-06-01T05:00:00.000Z","stretch":{"from":"J5","to":"J6"},`
      + `"condition":{"closed":{"cause":"2 lorries"}}},`
      + `{"at":"2026-06-01T07:00:00.000Z","stretch":{"from":"J1","to":"J1"},`
      + `"condition":{"closed":{}}},`
      + `{"at":"2026-06-01T07:00:00.000Z","stretch":{"from":"J5","to":"J6"},`
      + `"condition":{"closed":{}}}]]],`
      + `"trails":[[{"road":"M6","direction":"north"},[`
      + `{"stretch":{"from":"J1","to":"J1"},"ground":{"from":"J1","to":"J1"}},`
      + `{"stretch":{"from":"J5","to":"J6"},"ground":{"from":"J5","to":"J6"}}]]]}`
    write_file("data/notebook.json", saved)
    expect script_lines("") == [
      "Here's the latest on the roads.",
      "M6 northbound, closed at junction 1: 20mins crash.",
      "M6 northbound, closed between junctions 5 and 6: 2 lorries.",
    ]

    expect script_lines("--since 2026-06-01T06:00") == [
      "Here's the latest on the roads.",
      "M6 northbound, closed at junction 1.",
      "M6 northbound, closed between junctions 5 and 6: 2 lorries.",
    ]
  })
}

test "--since takes a time as a note does, in the station's zone" {
  at_station(() => {
    note("2027-03-01T05:59:59Z M6 north J1 90min")
    note("2027-03-01T06:00:00Z M6 north J2 5min")
    since = each("07:00", "2027-03-01T07:00", "2027-03-01T06:00:00Z", "2027-03-01T01:00:00-05:00")
    expect run_command("TZ=CET-1 script --since {since}").stdout.lines()[1..]
      == ["M6 northbound, delays of 5 minutes at junction 2."]
  })
}

test "a time that a note can't have is a bad command line, for the same reason" {
  at_station(() => {
    (time, reason) = each(
      ("2999-01-01T00:00", "yet"),
      ("09:01", "yet"),
      ("25:00", "expected a time"),
      ("2027-03-01", "expected a time"),
      ("'2027-03-01 06:00:00Z'", "expected a time"),
      ("2026-03-29T01:30", "went forward"),
      ("2026-10-25T01:30", "came twice"),
    )
    in_london = "TZ=GMT0BST,M3.5.0/1,M10.5.0"
    refused = run_command("{in_london} note {time} M6 north J1 5min")
    expect refused.exit_code == 1 and refused.stderr.contains(reason)
    expect run_command("{in_london} script --since {time}")
      == CommandResult { exit_code: 2, stderr: refused.stderr }
  })
}

test "--since leaves the notebook, the feed and later scripts alone" {
  at_station(() => {
    note("05:00 M6 north J1-J3 90min crash")
    expect sent().size == 1
    (saved, whole) = (read_file("data/notebook.json"), script_lines(""))
    expect script_lines("--since 06:00") == ["On the roads, we have no recent reports of delays."]
    expect read_file("data/notebook.json") == saved and script_lines("") == whole
    expect sent().is_empty() and Peers.board.log == ["new 1: M6 north J1-J3 90 crash"]
  })
}

test "the help gives --since, and only a script with it needs the time zone" {
  at_station(() => {
    expect run_command("script --help").stdout.contains("--since TIME")
    expect run_command("TZ=Nowhere/Land script").exit_code == 0
    expect run_command("TZ=Nowhere/Land script --since 06:00").exit_code == 2
  })
}
