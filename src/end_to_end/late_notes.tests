// Notes that arrive after newer ones.
import server/scenarios { CommandResult, Peers, run_command }
import ./station { FakeFeed, at_station, note, overruled_note, sent }

with scenarios
with Peers = FakeFeed.new()

test "a late note doesn't bring a cleared stretch back into the script" {
  at_station(() => {
    quiet = CommandResult { stdout: "On the roads, no delays are being reported.\n" }
    expect run_command("script") == quiet

    note("08:30 M6 north J1-J4 clear")
    overruled_note("08:10 m6 nb J3-J2 20min")
    expect run_command("script") == quiet
  })
}

test "a late note can't reopen a road by a pasted character that nobody can see" {
  at_station(() => {
    note("08:30 M6 north J1 clear")
    input = "2027-03-01T08:10 {each("M6\u{a0}", "M6\u{200b}")} north J1 20min"
    expect run_command("add -", input: input) == CommandResult {}
    expect run_command("script").stdout == "On the roads, no delays are being reported.\n"
  })
}

test "a queue is followed through a file that has its newest notes first" {
  at_station(() => {
    note("08:00 M6 north J7-J8 20min")
    expect sent().size == 1

    input = """
      2027-03-01T08:30 M6 north J4-J8 clear
      2027-03-01T08:20 M6 north J3-J5 20min
      2027-03-01T08:10 M6 north J5-J7 20min
      """
    expect run_command("add -", input: input) == CommandResult {}
    expect sent() == ["M6 northbound: #1 is now J3-J4, 20 min"]
  })
}

fn announce_crash() {
  note("08:00 M6 north J1-J2 20min crash")
  expect sent() == ["M6 northbound: new incident at J1-J2, 20 min, crash"]
}

test "a late note doesn't get a queue announced again" {
  at_station(() => {
    announce_crash()
    note("08:15 M6 north J4-J5 20min")
    note("08:20 M6 north J1-J3 clear")
    overruled_note("08:10 M6 north J2-J4 20min")
    expect sent() == ["M6 northbound: #1 is now J3-J5, 20 min"]
  })
}

test "late notes don't turn a crash into an unrelated closure" {
  at_station(() => {
    announce_crash()
    if each(true, false) {
      note("08:05 M6 north J2-J8 20min")
      note("08:30 M6 north J7-J8 closed lorry fire")
      overruled_note("08:10 M6 north J1-J8 clear")
    } else {
      note("08:30 M6 north J7-J8 closed lorry fire")
      day = each("2027-02-28", "2027-02-01")
      input = "{day}T17:00 M6 north J1-J8 10min\n{day}T18:00 M6 north J1-J8 clear"
      expect run_command("add -", input: input) == CommandResult {}
      note("08:35 M6 north J1-J2 clear")
    }

    expect sent() == [
      "M6 northbound: new incident at J7-J8, closed J7-J8, lorry fire",
      "M6 northbound: #1 is all clear",
    ]
  })
}
