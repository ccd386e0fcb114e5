// These tests run the real main on a simulated machine. Each begins on 2027-03-01 at 09:00 UTC.
import file_details
import io
import tasks
import server/scenarios {
  Behavior, CommandResult, FakeResponse, PeerRequest, Peers, check_all_or_nothing, check_concurrent,
  checkpoint, peer_address, read_file, run_command, set_peer, set_peer_behavior, start_command,
  wait, write_file,
}
import ./end_to_end/station { FakeFeed, at_station, note, overruled_note, script_lines, sent }
import ./samples { Call, model_strip }

with scenarios

with Peers = FakeFeed.new()

// ## Recording notes

test "a file of notes is the same as typing each, even if it's added twice" {
  at_station(() => {
    note("08:00 M6 north J1-J3 10min crash")
    note("08:10 M6 north J2-J3 clear")
    typed = read_file("data/notebook.json")
    expect typed is not none

    write_file(
      "calls",
      "# Ann\r\n2027-03-01T08:00 M6 north J1-J3 10min crash\r\n\r\n2027-03-01T08:10 M6 north J2-J3 clear",
    )
    for _ in 0..2 {
      expect run_command("BULLETIN_DATA=desk add calls") == CommandResult {}
      expect read_file("desk/notebook.json") == typed
    }
  })
}

test "bad lines are all named, and nothing is recorded" {
  at_station(() => {
    input =
      concat(["2027-03-01T08:00 M6 north J1 10min\n2027-03-01T08:10 M6 north J1 claer\n", [0xff]])
    expect run_command("add -", input: input) == CommandResult {
      exit_code: 1,
      stderr: """
        bulletin: no notes were recorded
          line 2: expected a delay such as 25min, or the word clear
          line 3: it isn't UTF-8

        """,
    }

    expect run_command("note 09:30 M6 north J1 10min").exit_code == 1
    expect read_file("data/notebook.json") is none
  })
}

test "a note in a file can't reopen a road by leaving out its time" {
  at_station(() => {
    note("08:30 M6 north J1 clear")
    saved = read_file("data/notebook.json")
    run = run_command("add -", input: "M6 north J1 10min\n")
    expect run.exit_code == 1 and run.stderr.contains("line 1: expected a time")
    expect read_file("data/notebook.json") == saved
  })
}

test "yesterday's file can't reopen a road by leaving out its date" {
  at_station(() => {
    write_file("calls", "08:10 M6 north J1 10min\n")
    note("08:30 M6 north J1 clear")
    wait(24h)
    run = run_command("add calls")
    expect run_command("script").stdout == "On the roads, no delays are being reported.\n"
    expect run.exit_code == 1 and run.stderr.contains("line 1: a time in a file needs its date")
  })
}

test "a note isn't lost in the cause or the comment on the line before" {
  at_station(() => {
    first = each("2027-03-01T08:00 M6 north J1 10min", "# Ann")
    run = run_command("add -", input: "{first}\r2027-03-01T08:10 M6 north J1 clear\r")
    expect run.exit_code == 1 and run.stderr.contains("line 1: there's a line break")
    expect read_file("data/notebook.json") is none
  })
}

test "a mistyped delay isn't read out as a closure's cause" {
  at_station(() => {
    run = run_command("note 2026-06-01T08:00 M6 north J1 closed 20mins crash")
    expect run.exit_code == 1 and run.stdout == "" and run.stderr.contains("25min")

    slip = "2026-06-01T08:00 M5 south J4 10min\n2026-06-01T08:01 M6 north J3 closed 20 min crash\n"
    added = run_command("add -", input: slip)
    expect added.exit_code == 1 and added.stdout == "" and added.stderr.contains("25min")

    input = """
      2026-06-01T08:02 M6 north J5 closed 20min 2 lorries
      2026-06-01T08:03 M6 north J7 closed two lorries in lane 1
      """
    expect run_command("add -", input: input) == CommandResult {}
    expect script_lines("") == [
      "Here's the latest on the roads.",
      "M6 northbound, closed at junction 5, with delays of 20 minutes at junction 5: 2 lorries.",
      "M6 northbound, closed at junction 7: two lorries in lane 1.",
    ]
  })
}

test "a cause of over 200 characters is refused" {
  at_station(() => {
    run = run_command("note 2026-06-01T08:21 M6 south J4 50min {"x".repeat(201)}")
    expect run.exit_code == 1 and run.stderr.contains("too long")
    added = run_command("add -", input: "2026-06-01T08:21 M6 south J4 50min {"x".repeat(201)}")
    expect added.exit_code == 1 and added.stderr.contains("too long")
    expect read_file("data/notebook.json") is none

    note("2026-06-01T08:20 great north road east J2-J3 10min {"é".repeat(200)}")
    expect run_command("script").stdout.lines()[1]
      == "GREAT NORTH ROAD eastbound, delays of 10 minutes between junctions 2 and 3: "
        + "{"é".repeat(200)}."
  })
}

test "a notebook that already has a long name and cause opens, and can be cleared" {
  at_station(() => {
    note("08:00 M6 north J1 5min crash")
    saved = read_file("data/notebook.json") else panic("the note was saved")
    long = "X".repeat(201)
    write_file("data/notebook.json", saved.replace("M6", long).replace("crash", long))
    if each(false, true) { write_file("data/roads.txt", "M6") }
    expect run_command("script").stdout.count(long) == 2

    note("{long} north J1 clear")
    expect run_command("script").stdout == "On the roads, no delays are being reported.\n"
  })
}

test "a bad command line, file or time zone exits with 2" {
  at_station(() => {
    for arguments in [
      "",
      "note",
      "add missing",
      "send --every 0s",
      "TZ=Nowhere/Land note M6 north J1 5min",
    ] {
      expect run_command(arguments).exit_code == 2
    }
  })
}

test "a notebook that this version saved is read out" {
  at_station(() => {
    north = `{"road":"M6","direction":"north"}`
    crash = `{"at":"2026-05-29T08:00:00.000Z","stretch":{"from":"J1","to":"J4"},`
      + `"condition":{"blocked":{"delay_minutes":20,"cause":"crash"}}}`
    trail = `{"stretch":{"from":"J1","to":"J4"},"ground":{"from":"J1","to":"J4"}}`
    last_day = `{"at":"2026-06-01T08:00:00.000Z","stretch":{"from":"J1","to":"J2"},`
      + `"condition":"clear"},`
      + `{"at":"2026-06-01T08:05:00.000Z","stretch":{"from":"J4","to":"J4"},`
      + `"condition":{"closed":{}}}`
    history = "\{\"settled\":[{crash}],\"settled_trails\":[{trail}],\"last_day\":[{last_day}]\}"
    saved = "\{\"stet_version\":3,\"pages\":[[{north},[{crash},{last_day}]]],"
      + "\"histories\":[[{north},{history}]],"
      + "\"first_seen\":[[{north},\"2026-05-29T08:00:00.000Z\"]]\}"
    write_file("data/notebook.json", saved)
    expect script_lines("") == [
      "Here's the latest on the roads.",
      "M6 northbound, closed at junction 4, "
        + "with delays of 20 minutes between junctions 2 and 4: crash.",
    ]
  })
}

test "a road that the first version saved under two spellings is read out once" {
  at_station(() => {
    saved = `{"pages":[[{"road":"M6","direction":"north"},[`
      + `{"at":"2026-06-01T08:30:00.000Z","stretch":{"from":"J1","to":"J2"},`
      + `"condition":"clear"}]],`
      + `[{"road":"M6\u00a0","direction":"north"},[`
      + `{"at":"2026-06-01T08:00:00.000Z","stretch":{"from":"J1","to":"J3"},`
      + `"condition":{"blocked":{"delay_minutes":20}}}]]]}`
    write_file("data/notebook.json", saved)
    expect script_lines("") == [
      "Here's the latest on the roads.",
      "M6 northbound, delays of 20 minutes between junctions 2 and 3.",
    ]
  })
}

test "a notebook that was cut short gives no script" {
  at_station(() => {
    write_file("data/notebook.json", `{"stet_version":3,"pages":[[{"road":"M6","direction":"north"`)
    run = run_command("script")
    expect run.exit_code == 3 and run.stdout == "" and run.stderr.contains("damaged")
  })
}

test "a damaged notebook is reported and left alone" {
  at_station(() => {
    write_file("data/notebook.json", "\{\}")
    run = run_command("note M6 north J1 10min")
    expect run.exit_code == 3 and run.stderr.contains("the notebook is damaged")
    expect read_file("data/notebook.json") == "\{\}"
  })
}

test "a notebook that can't be opened isn't taken for an empty one" {
  at_station(() => {
    write_file("data/notebook.json/stray", "")
    run = run_command(each("script", "send", "note M6 north J1 10min"))
    expect run.exit_code == 3 and run.stdout == ""
  })
}

test "two reporters can add notes at once" {
  at_station(() => check_concurrent("note 08:00 M6 north J1 10min", "note 08:00 M6 north J2 5min"))
}

test "whatever fails, a file's notes are all saved or none are" {
  at_station(() => {
    if each(true, false) { note("07:00 M6 north J1-J4 10min") }
    check_all_or_nothing(
      "add -",
      input: "2027-03-01T08:00 M6 north J1 clear\n2027-03-01T08:00 A1 south J2 5min\n",
    )
  })
}

// ## A notebook that's out of reach

// The simulated machine begins with an empty ./data, which a link can take the place of.
fn link(name: Path, target: Path) {
  io.remove(name)
  file_details.make_symlink(target, name)
}

test "a closure behind a broken link isn't read as no delays" {
  at_station(() => {
    io.make_folders("share")
    link("data", "share")
    note("08:00 M6 north J1-J2 closed lorry fire")
    io.rename("share", "away")

    run = run_command(each("script", "send"))
    expect run.exit_code == 3 and run.stdout == "" and run.stderr.contains("leads nowhere")
  })
}

const every_command = [
  "script",
  "script --since 06:00",
  "send",
  "note 08:10 M6 north J5 5min",
  "add -",
]

test "wherever a link on the way is broken, every command stops until it's mended" {
  at_station(() => {
    (setting, hidden, target): (Str, Path, Path) = each(
      ("", "data", "real"),
      ("", "data/notebook.json", "data/real"),
      ("BULLETIN_DATA=mount/desk", "mount", "real"),
      ("BULLETIN_DATA=mount/desk", "mount/desk", "mount/real"),
      ("BULLETIN_DATA=mount/desk/", "mount/desk", "mount/real"),
      ("BULLETIN_DATA=mount/desk", "mount/desk/notebook.json", "mount/desk/real"),
    )
    expect run_command("{setting} note 08:00 M6 north J1 closed") == CommandResult {}
    io.rename(hidden, "away")
    link(hidden, "real")

    // That it's the notebook's trouble doesn't depend on the feed.
    set_peer("feed", each(:ok, :down), optional: true)
    command = "{setting} {each(every_command)}"
    input = "2027-03-01T08:10 M6 north J5 5min"
    run = run_command(command, input: input)
    expect run.exit_code == 3 and run.stdout == "" and run.stderr.contains("leads nowhere")
    expect Peers.board.log.is_empty()

    set_peer("feed", :ok)
    io.rename_new("away", target)
    expect run_command("{setting} script").stdout.lines()[1..]
      == ["M6 northbound, closed at junction 1."]
    expect run_command(command, input: input).exit_code == 0
  })
}

test "a mistyped folder stops script and send, but note and add create it" {
  at_station(() => {
    io.remove("data")
    setting = "BULLETIN_DATA={each("dtaa", "data", "mount/desk")}"
    reader = "{setting} {each("script", "script --since 06:00", "send")}"
    run = run_command(reader)
    expect run.exit_code == 3 and run.stdout == "" and run.stderr.contains("isn't there")

    expect run_command("{setting} {each("note M6 north J1 5min", "add -")}") == CommandResult {}
    expect run_command(reader).exit_code == 0
  })
}

test "a folder with no notebook counts as empty, and so does no ./data and no setting" {
  at_station(() => {
    if each(true, false) { io.remove("data") }
    io.make_folders("desk")
    link("shortcut", "desk")
    setting = each("", "BULLETIN_DATA=desk", "BULLETIN_DATA=shortcut")
    expect run_command("{setting} script")
      == CommandResult { stdout: "On the roads, no delays are being reported.\n" }
    expect run_command("{setting} send") == CommandResult {}
  })
}

test "with --every, it reports a broken link once, and carries on when that's mended" {
  at_station(() => {
    expect run_command("BULLETIN_DATA=away note 08:00 M6 north J1 30min") == CommandResult {}
    link("data", "share")
    sender = start_command("send --every 30s")
    wait(2m)
    expect sender.stderr().count("leads nowhere") == 1

    io.rename("away", "share")
    wait(1m)
    expect Peers.board.log == ["new 1: M6 north J1 30"]
    sender.signal(:kill)
  })
}

// ## Overruled notes

test "a reporter is told when an all-clear loses" {
  at_station(() => {
    note("2026-06-01T08:15:10Z M6 north J5-J6 20min spill")
    if each(false, true) { write_file("data/roads.txt", "Great North Road\n") }
    expect run_command("note 2026-06-01T08:15:00Z M6 north J4-J7 clear") == CommandResult {
      stderr: "bulletin: overruled by another note: M6 northbound is still blocked within J4-J7\n",
    }

    expect run_command("script").stdout
      .ends_with("M6 northbound, delays of 20 minutes between junctions 5 and 6: spill.\n")
  })
}

test "a reporter is told how a closure or a reopening has lost" {
  at_station(() => {
    (newer, late, found) = each(
      ("open 5min", "closed", "still open, not closed,"),
      ("clear", "closed", "still clear, not closed,"),
      ("closed", "open 5min", "still closed"),
      ("clear", "open 5min", "still clear"),
      ("closed", "clear", "still blocked"),
    )
    note("08:30 M6 north J5 {newer}")
    expect run_command("note 08:20 M6 north J4-J7 {late}") == CommandResult {
      stderr: "bulletin: overruled by another note: M6 northbound is {found} within J4-J7\n",
    }
  })
}

test "of several reporters at once, just those who lose are told" {
  at_station(() => {
    note("08:30 M6 north J1 5min")
    lines = ["08:20 M6 north J1-J2 clear", "08:20 M6 north J3 clear", "08:40 M6 north J1 9min"]
    runs = simulate(only: [], () => tasks.map(lines, line => run_command("note {line}")))
    expect runs[0].exit_code == 0 and runs[0].stderr.contains("overruled")
    expect runs[1..].all(run => run == CommandResult {})
  })
}

type Calls = List<Call> where it.size <= 12

fn contradiction(said: Str, cells: [samples.Cell]) -> Text? {
  if said == "clear" {
    return if cells.any(cell => cell.is_blocked()) { "blocked" } else { none }
  }

  if said == "open 5min" and cells.any(cell => cell.is_closed) { return "closed" }
  if not cells.all(cell => cell.is_blocked()) { return "clear" }
  if said == "closed" and not cells.all(cell => cell.is_closed) { "open" } else { none }
}

test "a note is silent just when its whole stretch is as it said" (calls: Calls) {
  at_station(() => {
    var lines = List<Text>()
    for index, call in calls {
      to = call.from + call.length
      said = match (call.sight, call.lanes) {
        (:clear, _) => "clear"
        (_, :unstated) => "5min"
        (_, :closed) => "closed"
        (_, :open) => "open 5min"
      }

      lines.push("2027-03-01T08:0{call.minute} M6 north J{call.from}-J{to} {said}")
      run = run_command("note {lines[index]}")
      expect run.exit_code == 0 and run.stdout == ""

      if contradiction(said, model_strip(calls[..index + 1])[2 * call.from..=2 * to])
          is some(found) {
        expect run.stderr.lines().size == 1 and run.stderr.contains("overruled")
        expect run.stderr.contains("M6 northbound is still {found}")
      } else {
        expect run.stderr == ""
      }
    }

    expect run_command("add -", input: lines.join("\n")) == CommandResult {}
  })
}

// ## The list of roads

test "a slip isn't recorded as a road that the station doesn't list" {
  at_station(() => {
    write_file("data/roads.txt", "# Our patch\nm6\n\n  Great  North Road\n")
    run = run_command("note 2026-06-01T08:15 M6 north and south J1 5min")
    expect run.exit_code == 1 and run.stderr.contains("unknown road M6 NORTH AND")

    input = "2026-06-01T08:16 M6 north J1-J2 40min crash\n2026-06-01T08:30 M66 north J1-J2 clear\n"
    added = run_command("add -", input: input)
    expect added.exit_code == 1 and added.stderr.contains("line 2: unknown road M66")
    expect read_file("data/notebook.json") is none

    note("2026-06-01T08:20 great north road east J2-J3 10min")
  })
}

test "an unlisted road can't be closed or reopened, but its closure can be cleared" {
  at_station(() => {
    note("2026-06-01T07:00 M66 south J1 closed")
    write_file("data/roads.txt", "M6\n")
    run = run_command("note 2026-06-01T08:00 M66 south J1 {each("closed", "open 5min")}")
    expect run.exit_code == 1 and run.stdout == "" and run.stderr.contains("unknown road M66")
    note("M66 south J1 clear")
  })
}

test "a list that can't be read or names no road stops notes, but not the feed or the script" {
  at_station(() => {
    note("08:00 M6 north J1 5min")
    saved = read_file("data/notebook.json")
    match each(0..3) {
      0 => write_file("data/roads.txt", "# To be filled in\n\n")
      1 => write_file("data/roads.txt", concat(["M6\n", [0xff]]))
      else => write_file("data/roads.txt/stray", "")
    }

    expect run_command("note 2026-06-01T08:15 M6 north J1 5min").exit_code == 2
    expect run_command("add -", input: "2027-03-01T08:30 M6 north J1 clear").exit_code == 2
    expect read_file("data/notebook.json") == saved
    expect sent().size == 1 and run_command("script").stdout.contains("M6 northbound")
  })
}

test "a road that has cleared a piece at a time has no blockage to clear" {
  at_station(() => {
    note("08:00 M66 north J1-J3 5min")
    write_file("data/roads.txt", "M6")
    note("08:10 M66 north J1-J2 clear")
    note("08:10 M66 north J2-J3 clear")
    expect run_command("note M66 north J1-J3 clear").exit_code == 1
  })
}

test "slow input goes by the notebook as it began, and the list as it ends" {
  at_station(() => {
    note("08:00 M66 north J1 5min")
    write_file("data/roads.txt", "M1\nM6")
    typist = start_command("add -")
    wait(1s)
    note("08:10 M66 north J1 clear")
    write_file("data/roads.txt", "M6")

    (line, exit_code) = each(("M66 north J1 clear", 0), ("M1 north J1 5min", 1))
    typist.type_text("2027-03-01T08:20 {line}\n")
    typist.close_input()
    expect typist.wait_for_exit(1m) == exit_code
  })
}

test "a list that's begun during slow input goes by the notebook as the input ends" {
  at_station(() => {
    typist = start_command("add -")
    wait(1s)
    note("08:00 M66 north J1 5min")
    write_file("data/roads.txt", "M6")

    (line, exit_code) = each(("M66 north J1 clear", 0), ("M1 north J1 clear", 1))
    typist.type_text("2027-03-01T08:20 {line}\n")
    typist.close_input()
    expect typist.wait_for_exit(1m) == exit_code
  })
}

type Motorway = m1 | m6 | m66
data Sighting { road: Motorway, is_north: Bool, is_clear: Bool }

// The list is cut down to one road, and then some notes are typed, or added as a file.
data Shift { listed: Motorway, sightings: List<Sighting> } where sightings.size <= 3
type Shifts = List<Shift> where it.size <= 8

test "only listed roads are blocked, and whatever is blocked can be cleared" (shifts: Shifts) {
  at_station(() => {
    var blocked = Set<(Motorway, Bool)>(), minute = 10
    for road in Motorway.all {
      note("08:00 {road.name} north J1 5min")
      blocked.add((road, true))
    }

    for shift in shifts {
      var lines = List<Text>(), after = blocked
      for seen in shift.sightings {
        minute += 1
        direction = if seen.is_north { "north" } else { "south" }
        condition = if seen.is_clear { "clear" } else { "5min" }
        lines.push("2027-03-01T08:{minute} {seen.road.name} {direction} J1 {condition}")
        after.retain(side => side != (seen.road, seen.is_north))
        if not seen.is_clear { after.add((seen.road, seen.is_north)) }
      }

      is_taken = shift.sightings.all(
        seen => seen.road == shift.listed
          or (seen.is_clear and blocked.any(side => side.0 == seen.road))
      )
      write_file("data/roads.txt", shift.listed.name)
      saved = read_file("data/notebook.json")
      run = if lines is [only] {
        run_command("note {only}")
      } else {
        run_command("add -", input: lines.join("\n"))
      }

      expect run.exit_code == if is_taken { 0 } else { 1 }
      if is_taken { blocked = after } else { expect read_file("data/notebook.json") == saved }
      expect run_command("script --top 6").stdout.count("delays of") == blocked.size
    }
  })
}
