// The notebook's file: saved earlier, damaged, shared or out of reach.
import file_details
import io
import server/scenarios {
  CommandResult, Peers, check_all_or_nothing, check_concurrent, read_file, run_command, set_peer,
  start_command, wait, write_file,
}
import ./station { FakeFeed, at_station, note, script_lines }

with scenarios
with Peers = FakeFeed.new()

test "a notebook that already has a long name and cause opens, and can be cleared" {
  at_station(() => {
    note("08:00 M6 north J1 5min crash")
    saved = read_file("data/notebook.json") else panic("the note was saved")
    long = "X".repeat(201)
    write_file("data/notebook.json", saved.replace("M6", long).replace("crash", long))
    if each(false, true) { write_file("data/roads.txt", "M6") }
    expect run_command("script").stdout.count(long) == 2

    note("{long} north J1 clear")
    expect run_command("script").stdout == "On the roads, no delays are being reported.\n"
  })
}

test "a notebook that this version saved is read out" {
  at_station(() => {
    north = `{"road":"M6","direction":"north"}`
    crash = `{"at":"2026-05-29T08:00:00.000Z","stretch":{"from":"J1","to":"J4"},`
      + `"condition":{"blocked":{"delay_minutes":20,"cause":"crash"}}}`
    trail = `{"stretch":{"from":"J1","to":"J4"},"ground":{"from":"J1","to":"J4"}}`
    last_day = `{"at":"2026-06-01T08:00:00.000Z","stretch":{"from":"J1","to":"J2"},`
      + `"condition":"clear"},`
      + `{"at":"2026-06-01T08:05:00.000Z","stretch":{"from":"J4","to":"J4"},`
      + `"condition":{"closed":{}}}`
    history = "\{\"settled\":[{crash}],\"settled_trails\":[{trail}],\"last_day\":[{last_day}]\}"
    saved = "\{\"stet_version\":3,\"pages\":[[{north},[{crash},{last_day}]]],"
      + "\"histories\":[[{north},{history}]],"
      + "\"first_seen\":[[{north},\"2026-05-29T08:00:00.000Z\"]]\}"
    write_file("data/notebook.json", saved)
    expect script_lines("") == [
      "Here's the latest on the roads.",
      "M6 northbound, closed at junction 4, "
        + "with delays of 20 minutes between junctions 2 and 4: crash.",
    ]
  })
}

test "a road that the first version saved under two spellings is read out once" {
  at_station(() => {
    saved = `{"pages":[[{"road":"M6","direction":"north"},[`
      + `{"at":"2026-06-01T08:30:00.000Z","stretch":{"from":"J1","to":"J2"},`
      + `"condition":"clear"}]],`
      + `[{"road":"M6\u00a0","direction":"north"},[`
      + `{"at":"2026-06-01T08:00:00.000Z","stretch":{"from":"J1","to":"J3"},`
      + `"condition":{"blocked":{"delay_minutes":20}}}]]]}`
    write_file("data/notebook.json", saved)
    expect script_lines("") == [
      "Here's the latest on the roads.",
      "M6 northbound, delays of 20 minutes between junctions 2 and 3.",
    ]
  })
}

test "a notebook that was cut short gives no script" {
  at_station(() => {
    write_file("data/notebook.json", `{"stet_version":3,"pages":[[{"road":"M6","direction":"north"`)
    run = run_command("script")
    expect run.exit_code == 3 and run.stdout == "" and run.stderr.contains("damaged")
  })
}

test "a damaged notebook is reported and left alone" {
  at_station(() => {
    write_file("data/notebook.json", "\{\}")
    run = run_command("note M6 north J1 10min")
    expect run.exit_code == 3 and run.stderr.contains("the notebook is damaged")
    expect read_file("data/notebook.json") == "\{\}"
  })
}

test "a notebook that can't be opened isn't taken for an empty one" {
  at_station(() => {
    write_file("data/notebook.json/stray", "")
    run = run_command(each("script", "send", "note M6 north J1 10min"))
    expect run.exit_code == 3 and run.stdout == ""
  })
}

test "two reporters can add notes at once" {
  at_station(() => check_concurrent("note 08:00 M6 north J1 10min", "note 08:00 M6 north J2 5min"))
}

test "whatever fails, a file's notes are all saved or none are" {
  at_station(() => {
    if each(true, false) { note("07:00 M6 north J1-J4 10min") }
    check_all_or_nothing(
      "add -",
      input: "2027-03-01T08:00 M6 north J1 clear\n2027-03-01T08:00 A1 south J2 5min\n",
    )
  })
}

// ## A notebook that's out of reach

// The simulated machine begins with an empty ./data, which a link can take the place of.
fn link(name: Path, target: Path) {
  io.remove(name)
  file_details.make_symlink(target, name)
}

test "a closure behind a broken link isn't read as no delays" {
  at_station(() => {
    io.make_folders("share")
    link("data", "share")
    note("08:00 M6 north J1-J2 closed lorry fire")
    io.rename("share", "away")

    run = run_command(each("script", "send"))
    expect run.exit_code == 3 and run.stdout == "" and run.stderr.contains("leads nowhere")
  })
}

const every_command = [
  "script",
  "script --since 06:00",
  "send",
  "note 08:10 M6 north J5 5min",
  "add -",
]

test "wherever a link on the way is broken, every command stops until it's mended" {
  at_station(() => {
    (setting, hidden, target): (Str, Path, Path) = each(
      ("", "data", "real"),
      ("", "data/notebook.json", "data/real"),
      ("BULLETIN_DATA=mount/desk", "mount", "real"),
      ("BULLETIN_DATA=mount/desk", "mount/desk", "mount/real"),
      ("BULLETIN_DATA=mount/desk/", "mount/desk", "mount/real"),
      ("BULLETIN_DATA=mount/desk", "mount/desk/notebook.json", "mount/desk/real"),
    )
    expect run_command("{setting} note 08:00 M6 north J1 closed") == CommandResult {}
    io.rename(hidden, "away")
    link(hidden, "real")

    // That it's the notebook's trouble doesn't depend on the feed.
    set_peer("feed", each(:ok, :down), optional: true)
    command = "{setting} {each(every_command)}"
    input = "2027-03-01T08:10 M6 north J5 5min"
    run = run_command(command, input: input)
    expect run.exit_code == 3 and run.stdout == "" and run.stderr.contains("leads nowhere")
    expect Peers.board.log.is_empty()

    set_peer("feed", :ok)
    io.rename_new("away", target)
    expect run_command("{setting} script").stdout.lines()[1..]
      == ["M6 northbound, closed at junction 1."]
    expect run_command(command, input: input).exit_code == 0
  })
}

test "a mistyped folder stops script and send, but note and add create it" {
  at_station(() => {
    io.remove("data")
    setting = "BULLETIN_DATA={each("dtaa", "data", "mount/desk")}"
    reader = "{setting} {each("script", "script --since 06:00", "send")}"
    run = run_command(reader)
    expect run.exit_code == 3 and run.stdout == "" and run.stderr.contains("isn't there")

    expect run_command("{setting} {each("note M6 north J1 5min", "add -")}") == CommandResult {}
    expect run_command(reader).exit_code == 0
  })
}

test "a folder with no notebook counts as empty, and so does no ./data and no setting" {
  at_station(() => {
    if each(true, false) { io.remove("data") }
    io.make_folders("desk")
    link("shortcut", "desk")
    setting = each("", "BULLETIN_DATA=desk", "BULLETIN_DATA=shortcut")
    expect run_command("{setting} script")
      == CommandResult { stdout: "On the roads, no delays are being reported.\n" }
    expect run_command("{setting} send") == CommandResult {}
  })
}

test "with --every, it reports a broken link once, and carries on when that's mended" {
  at_station(() => {
    expect run_command("BULLETIN_DATA=away note 08:00 M6 north J1 30min") == CommandResult {}
    link("data", "share")
    sender = start_command("send --every 30s")
    wait(2m)
    expect sender.stderr().count("leads nowhere") == 1

    io.rename("away", "share")
    wait(1m)
    expect Peers.board.log == ["new 1: M6 north J1 30"]
    sender.signal(:kill)
  })
}
