// What `note` and `add` refuse when the station keeps roads.txt.
import server/scenarios { Peers, read_file, run_command, start_command, wait, write_file }
import ./station { FakeFeed, at_station, note, sent }

with scenarios
with Peers = FakeFeed.new()

test "a slip isn't recorded as a road that the station doesn't list" {
  at_station(() => {
    write_file("data/roads.txt", "# Our patch\nm6\n\n  Great  North Road\n")
    run = run_command("note 2026-06-01T08:15 M6 north and south J1 5min")
    expect run.exit_code == 1 and run.stderr.contains("unknown road M6 NORTH AND")

    input = "2026-06-01T08:16 M6 north J1-J2 40min crash\n2026-06-01T08:30 M66 north J1-J2 clear\n"
    added = run_command("add -", input: input)
    expect added.exit_code == 1 and added.stderr.contains("line 2: unknown road M66")
    expect read_file("data/notebook.json") is none

    note("2026-06-01T08:20 great north road east J2-J3 10min")
  })
}

test "an unlisted road can't be closed or reopened, but its closure can be cleared" {
  at_station(() => {
    note("2026-06-01T07:00 M66 south J1 closed")
    write_file("data/roads.txt", "M6\n")
    run = run_command("note 2026-06-01T08:00 M66 south J1 {each("closed", "open 5min")}")
    expect run.exit_code == 1 and run.stdout == "" and run.stderr.contains("unknown road M66")
    note("M66 south J1 clear")
  })
}

test "a list that can't be read or names no road stops notes, but not the feed or the script" {
  at_station(() => {
    note("08:00 M6 north J1 5min")
    saved = read_file("data/notebook.json")
    match each(0..3) {
      0 => write_file("data/roads.txt", "# To be filled in\n\n")
      1 => write_file("data/roads.txt", concat(["M6\n", [0xff]]))
      else => write_file("data/roads.txt/stray", "")
    }

    expect run_command("note 2026-06-01T08:15 M6 north J1 5min").exit_code == 2
    expect run_command("add -", input: "2027-03-01T08:30 M6 north J1 clear").exit_code == 2
    expect read_file("data/notebook.json") == saved
    expect sent().size == 1 and run_command("script").stdout.contains("M6 northbound")
  })
}

test "a road that has cleared a piece at a time has no blockage to clear" {
  at_station(() => {
    note("08:00 M66 north J1-J3 5min")
    write_file("data/roads.txt", "M6")
    note("08:10 M66 north J1-J2 clear")
    note("08:10 M66 north J2-J3 clear")
    expect run_command("note M66 north J1-J3 clear").exit_code == 1
  })
}

test "slow input goes by the notebook as it began, and the list as it ends" {
  at_station(() => {
    note("08:00 M66 north J1 5min")
    write_file("data/roads.txt", "M1\nM6")
    typist = start_command("add -")
    wait(1s)
    note("08:10 M66 north J1 clear")
    write_file("data/roads.txt", "M6")

    (line, exit_code) = each(("M66 north J1 clear", 0), ("M1 north J1 5min", 1))
    typist.type_text("2027-03-01T08:20 {line}\n")
    typist.close_input()
    expect typist.wait_for_exit(1m) == exit_code
  })
}

test "a list that's begun during slow input goes by the notebook as the input ends" {
  at_station(() => {
    typist = start_command("add -")
    wait(1s)
    note("08:00 M66 north J1 5min")
    write_file("data/roads.txt", "M6")

    (line, exit_code) = each(("M66 north J1 clear", 0), ("M1 north J1 clear", 1))
    typist.type_text("2027-03-01T08:20 {line}\n")
    typist.close_input()
    expect typist.wait_for_exit(1m) == exit_code
  })
}

type Motorway = m1 | m6 | m66
data Sighting { road: Motorway, is_north: Bool, is_clear: Bool }

// The list is cut down to one road, and then some notes are typed, or added as a file.
data Shift { listed: Motorway, sightings: List<Sighting> } where sightings.size <= 3
type Shifts = List<Shift> where it.size <= 8

test "only listed roads are blocked, and whatever is blocked can be cleared" (shifts: Shifts) {
  at_station(() => {
    var blocked = Set<(Motorway, Bool)>(), minute = 10
    for road in Motorway.all {
      note("08:00 {road.name} north J1 5min")
      blocked.add((road, true))
    }

    for shift in shifts {
      var lines = List<Text>(), after = blocked
      for seen in shift.sightings {
        minute += 1
        direction = if seen.is_north { "north" } else { "south" }
        condition = if seen.is_clear { "clear" } else { "5min" }
        lines.push("2027-03-01T08:{minute} {seen.road.name} {direction} J1 {condition}")
        after.retain(side => side != (seen.road, seen.is_north))
        if not seen.is_clear { after.add((seen.road, seen.is_north)) }
      }

      is_taken = shift.sightings.all(
        seen => seen.road == shift.listed
          or (seen.is_clear and blocked.any(side => side.0 == seen.road))
      )
      write_file("data/roads.txt", shift.listed.name)
      saved = read_file("data/notebook.json")
      run = if lines is [only] {
        run_command("note {only}")
      } else {
        run_command("add -", input: lines.join("\n"))
      }

      expect run.exit_code == if is_taken { 0 } else { 1 }
      if is_taken { blocked = after } else { expect read_file("data/notebook.json") == saved }
      expect run_command("script --top 6").stdout.count("delays of") == blocked.size
    }
  })
}
