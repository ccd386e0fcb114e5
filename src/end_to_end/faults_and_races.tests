// Sending, despite slow or lost replies, failures and other desks.
import tasks
import server/scenarios {
  Behavior, Peers, read_file, run_command, set_peer, set_peer_behavior, start_command, wait,
  write_file,
}
import ./station { FakeFeed, at_station, note, sent }

with scenarios
with Peers = FakeFeed.new()

test "a queue that clears while its notice waits its turn is never announced" {
  at_station(() => {
    note("08:00 M6 north J1 30min")
    note("08:00 A1 south J7 5min")
    set_peer_behavior("feed", Behavior { path: "/notices", delay: 5s })
    sender = start_command("send")
    wait(2s)
    note("A1 south J7 clear")
    expect sender.wait_for_exit(1m) == 0
    expect Peers.board.log == ["new 1: M6 north J1 30"]
  })
}

test "a note that comes in while the listing is on its way goes out in the same run" {
  at_station(() => {
    note("08:00 M6 north J1 30min")
    expect sent().size == 1

    set_peer_behavior("feed", Behavior { path: "/incidents", delay: 5s })
    sender = start_command("send")
    wait(2s)
    note("M6 north J1 clear")
    expect sender.wait_for_exit(1m) == 0
    expect Peers.board.log[1..] == ["all_clear 1"]
  })
}

test "a desk with a slow listing doesn't undo what another has sent meanwhile" {
  at_station(() => {
    note("08:00 M6 north J1 30min")
    expect sent().size == 1

    // The listing is made after the other desk's notices, or before them.
    set_peer_behavior(
      "feed",
      each(
        Behavior { path: "/incidents", response: :slow(5s) },
        Behavior { path: "/incidents", send_duration: 5s },
      ),
    )
    slow_desk = start_command("send")
    wait(1s)
    set_peer_behavior("feed", Behavior { path: "/incidents" })
    note("M6 north J1 clear")
    note("M6 north J5 10min")
    expect sent().size == 2 and slow_desk.exit_code() is none

    expect slow_desk.wait_for_exit(1m) == 0 and slow_desk.stdout() == ""
    expect Peers.board.log[1..] == ["new 2: M6 north J5 10", "all_clear 1"]
  })
}

test "a notice whose reply is lost isn't published again" {
  at_station(() => {
    note("08:00 M6 north J1 30min")
    set_peer_behavior("feed", Behavior { path: "/notices", delay: 20s })
    expect run_command("send").exit_code == 0
    wait(1m)
    expect Peers.board.log == ["new 1: M6 north J1 30"]
  })
}

test "a notice that was stuck on its way can't overwrite newer ones" {
  at_station(() => {
    note("08:00 M6 north J1 30min")
    set_peer_behavior("feed", Behavior { path: "/notices", response: :late(25s) })
    expect run_command("send").exit_code == 4

    set_peer_behavior("feed", Behavior { path: "/notices" })
    note("08:10 M6 north J1-J2 10min")
    expect sent().size == 1
    wait(1m)
    expect Peers.board.log == ["new 1: M6 north J1-J2 10"]
  })
}

test "a stuck notice that lands after its road has cleared is put right by the next send" {
  at_station(() => {
    note("08:00 M6 north J1 30min")
    set_peer_behavior("feed", Behavior { path: "/notices", response: :late(2m) })
    expect run_command("send").exit_code == 4

    set_peer_behavior("feed", Behavior { path: "/notices" })
    note("08:10 M6 north J1 clear")
    expect sent().is_empty()
    wait(5m)
    expect sent() == ["M6 northbound: #1 is all clear"]
  })
}

test "with --every, it carries on once a damaged notebook is put back" {
  at_station(() => {
    note("08:00 M6 north J1 30min")
    saved = read_file("data/notebook.json") else panic("the note was saved")
    write_file("data/notebook.json", "")
    sender = start_command("send --every 30s")
    wait(2m)
    expect sender.stderr().count("the notebook is damaged") == 1

    write_file("data/notebook.json", saved)
    wait(1m)
    expect Peers.board.log == ["new 1: M6 north J1 30"]
    sender.signal(:kill)
  })
}

// Leaves one notice of each kind due.
fn prepare_every_kind() {
  note("08:00 M6 north J1-J6 30min")
  note("08:00 M6 south J1-J2 20min")
  note("08:00 M6 south J3-J4 20min")
  note("08:00 A1 north J9 5min")
  expect sent().size == 4

  note("08:10 M6 north J3-J4 clear")
  note("08:10 M6 south J2-J3 20min")
  note("08:10 A1 north J9 clear")
  note("08:10 A1 north J2 10min")
}

fn expect_every_kind_once() {
  wait(1m)
  expect Peers.board.log[4..] == [
    "split 5 from 1: M6 north J4-J6 30",
    "update 1: M6 north J1-J3 30",
    "merge 2+3: M6 south J1-J4 20",
    "new 8: A1 north J2 10",
    "all_clear 4",
  ]
}

test "whatever fails, each notice is published once and in order" {
  at_station(() => {
    prepare_every_kind()
    run = simulate(() => run_command("send"))
    if run.exit_code != 0 { _ = sent() }
    expect_every_kind_once()
  })
}

test "several desks can send at once over a bad connection" {
  at_station(() => {
    prepare_every_kind()
    set_peer("feed", :flaky(30))
    _ = simulate(only: [], () => tasks.map_index(3, _ => run_command("send")))

    set_peer("feed", :ok)
    _ = sent()
    expect_every_kind_once()
  })
}

test "several desks can send while the road clears and a late note comes in" {
  at_station(() => {
    note("08:00 M6 north J1-J6 30min")
    desks = [
      ["send", "note 08:10 M6 north J1-J6 40min"],
      ["note 08:30 M6 north J1-J4 clear", "send"],
      ["send", "send"],
    ]
    _ = simulate(only: [], () => tasks.map(desks, commands => {
      for command in commands { expect run_command(command).exit_code == 0 }
    }))

    _ = sent()
    expect Peers.board.summaries("M6 north") == ["J4-J6 40"]
    expect Peers.board.log.count(line => line.starts_with("new")) == 1

    // Once the feed has been told of the clearing, no desk takes it back.
    log = Peers.board.log
    told = log.find_where(line => line.contains("J4-J6")) else panic("the feed has it")
    expect log[told..].all(line => line.contains("J4-J6"))
  })
}

test "a closure stays on the feed while several desks note delays, split it off and send" {
  at_station(() => {
    note("08:00 M6 north J5-J6 closed fire")
    expect sent().size == 1

    desks = [
      ["note 08:10 M6 north J1-J6 40min onlookers", "send"],
      ["note 08:30 M6 north J2-J4 clear", "send"],
      ["note 07:50 M6 north J5-J6 open 5min", "send"],
    ]
    _ = simulate(only: [], () => tasks.map(desks, commands => {
      for command in commands { expect run_command(command).exit_code == 0 }
    }))

    _ = sent()
    expect Peers.board.summaries("M6 north") == ["J1-J2 40 onlookers", "J4-J6 closed J5-J6 40 fire"]
    for board in Peers.history {
      expect board.summaries("M6 north").any(line => line.contains("closed J5-J6"))
    }
  })
}
