// What `send` makes of all that happened during a gap in the connection.
import server/scenarios { Peers, run_command, set_peer, start_command, wait }
import ./station { FakeFeed, at_station, note, sent }

with scenarios
with Peers = FakeFeed.new()

test "after a gap, only what is still true is sent" {
  at_station(() => {
    note("08:00 M6 north J1-J2 10min")
    note("08:00 A1 south J7 5min")
    expect sent().size == 2

    set_peer("feed", each(:down, :stall, :status(503)))
    for line in [
      "08:10 M42 east J3 60min",
      "08:10 M6 north J2-J3 20min",
      "08:20 M6 north J3-J4 30min",
      "08:30 A1 south J7 clear",
      "08:30 M42 east J3 clear",
    ] {
      note(line)
      expect run_command("send").exit_code == 4
    }

    set_peer("feed", :ok)
    expect sent().size == 2
    expect Peers.board.log[2..] == ["update 1: M6 north J1-J4 30", "all_clear 2"]
  })
}

test "a queue that moves along the road during a gap isn't announced again" {
  at_station(() => {
    note("08:00 M6 north J7-J8 20min")
    expect sent() == ["M6 northbound: new incident at J7-J8, 20 min"]

    note("08:10 M6 north J5-J7 20min")
    note("08:20 M6 north J6-J8 clear")
    note("08:30 M6 north J3-J5 20min")
    note("08:40 M6 north J4-J8 clear")
    expect sent() == ["M6 northbound: #1 is now J3-J4, 20 min"]
  })
}

test "a tail that grows and breaks off during a gap is a split" {
  at_station(() => {
    note("08:00 M6 north J5-J6 20min")
    expect sent() == ["M6 northbound: new incident at J5-J6, 20 min"]

    note("08:10 M6 north J1-J5 20min")
    note("08:20 M6 north J3-J4 clear")
    expect sent()
      == ["M6 northbound: split from #1 at J1-J3, 20 min", "M6 northbound: #1 is now J4-J6, 20 min"]
  })
}

test "a crash that clears on ground that another queue has left gets its all-clear" {
  at_station(() => {
    note("08:00 M6 north J1-J10 30min fog")
    expect sent() == ["M6 northbound: new incident at J1-J10, 30 min, fog"]
    note("08:05 M6 north J1-J8 clear")
    expect sent() == ["M6 northbound: #1 is now J8-J10, 30 min, fog"]
    note("08:10 M6 north J2-J3 20min crash")
    expect sent() == ["M6 northbound: new incident at J2-J3, 20 min, crash"]

    (lifted, news) = each(("J8-J11", "#1 is now"), ("J10-J11", "split from #1 at"))
    note("08:15 M6 north J10-J12 30min fog")
    note("08:20 M6 north {lifted} clear")
    note("08:25 M6 north J2-J3 clear")
    expect sent()
      == ["M6 northbound: {news} J11-J12, 30 min, fog", "M6 northbound: #3 is all clear"]
  })
}

test "with --every, it catches up by itself when the connection returns" {
  at_station(() => {
    set_peer("feed", :down)
    sender = start_command("send --every 30s")
    note("08:00 M6 north J1 30min")
    note("08:00 A1 south J7 5min")
    wait(2m)
    note("A1 south J7 clear")
    set_peer("feed", :ok)
    wait(2m)

    expect sender.stdout() == "M6 northbound: new incident at J1, 30 min\n"
    messages = sender.stderr()
    expect messages.lines().size == 2 and messages.ends_with("the feed is up to date again\n")
    expect Peers.board.log == ["new 1: M6 north J1 30"]
    sender.signal(:kill)
  })
}
