// `send`: the notices that it prints, and what it does with each reply.
import server/scenarios {
  Behavior, Peers, checkpoint, run_command, set_peer_behavior, start_command, wait, write_file,
}
import ./station { FakeFeed, at_station, note, overruled_note, sent }

with scenarios
with Peers = FakeFeed.new()

test "a morning's queues are announced, extended, merged, split and cleared" {
  at_station(() => {
    note("08:00 M6 north J15-J16 20min overturned lorry")
    expect sent() == ["M6 northbound: new incident at J15-J16, 20 min, overturned lorry"]

    note("08:05 M6 north J11-J12 10min")
    note("08:10 M6 north J14-J15 25min")
    note("08:10 M6 south J12-J16 5min")
    expect sent() == [
      "M6 northbound: #1 is now J14-J16, 25 min, overturned lorry",
      "M6 northbound: new incident at J11-J12, 10 min",
      "M6 southbound: new incident at J12-J16, 5 min",
    ]

    note("08:20 M6 north J12-J14 40min")
    expect sent() == ["M6 northbound: #1 absorbs #3, and is now J11-J16, 40 min, overturned lorry"]

    note("08:40 M6 north J12-J15 clear")
    expect sent() == [
      "M6 northbound: split from #1 at J15-J16, 20 min, overturned lorry",
      "M6 northbound: #1 is now J11-J12, 10 min",
    ]

    note("08:50 M6 north J11-J16 clear")
    expect sent() == ["M6 northbound: #1 is all clear", "M6 northbound: #6 is all clear"]

    overruled_note("08:45 M6 north J13-J16 30min")
    expect sent().is_empty()
    expect Peers.board.postings.keys() == [4]
  })
}

test "a closure is announced, outlasts newer delays and a lost notebook, and is lifted" {
  at_station(() => {
    note("08:00 M6 south J16-J14 closed")
    expect sent() == ["M6 southbound: new incident at J14-J16, closed J14-J16"]
    expect Peers.board.postings[1].details_json
      == `{"road":"M6","direction":"south","from":"J14","to":"J16",`
        + `"closed":[{"from":"J14","to":"J16"}]}`

    note("08:02 M6 south J12 closed lorry fire")
    note("08:10 M6 south J18-J12 45min heavy traffic")
    expect sent()
      == ["M6 southbound: #1 is now J12-J18, closed J12 and J14-J16, 45 min, lorry fire"]

    write_file("data/notebook.json", `{"pages":[]}`)
    note("08:20 M6 south J18-J12 30min heavy traffic")
    expect sent()
      == ["M6 southbound: #1 is now J12-J18, closed J12 and J14-J16, 30 min, lorry fire"]
    expect not run_command("script").stdout.contains("closed")

    note("08:30 M6 south J18-J12 open 15min")
    expect sent() == ["M6 southbound: #1 is now J12-J18, 15 min, heavy traffic"]
  })
}

test "a rejected notice holds back its own carriageway and no other" {
  at_station(() => {
    note("Nowhere north J1 50min")
    note("Nowhere north J3 50min")
    note("M6 north J1 5min")
    since = checkpoint()
    run = run_command("send")
    expect run.exit_code == 4 and run.stderr.contains("rejected a notice for NOWHERE northbound")
    expect since.outgoing_calls("POST").size == 2
    expect Peers.board.log == ["new 1: M6 north J1 5"]
  })
}

test "a rejected notice isn't tried again when the run has to plan afresh" {
  at_station(() => {
    note("08:00 Nowhere north J1 50min")
    note("08:00 M6 north J1 5min")
    set_peer_behavior("feed", Behavior { path: "/notices", delay: 5s })
    since = checkpoint()
    sender = start_command("send")
    wait(2s)
    note("M6 north J1-J2 10min")
    expect sender.wait_for_exit(1m) == 4
    expect since.outgoing_calls("POST").size == 2
    expect sender.stderr().count("rejected a notice for NOWHERE northbound") == 1
    expect Peers.board.log == ["new 1: M6 north J1-J2 10"]
  })
}

test "a notice is tried four times if that may help, and otherwise once" {
  at_station(() => {
    note("M6 north J1 5min")
    status = each(400, 401, 403, 404, 409, 413, 422, 429, 500)
    set_peer_behavior("feed", Behavior { path: "/notices", response: :status(status) })
    since = checkpoint()
    run = run_command("send")
    expect run.exit_code == 4 and run.stdout == ""
    expect since.outgoing_calls("POST").size == if status is 409 | 429 | 500 { 4 } else { 1 }
    expect run.stderr.contains("rejected a notice") == (status is 400 | 413 | 422)
  })
}

test "a missing address or a bad token is reported at once" {
  at_station(() => {
    since = checkpoint()
    expect run_command("FEED_URL= send").exit_code == 2
    run = run_command("FEED_TOKEN=mistaken send")
    expect run.exit_code == 4 and run.stderr.contains("401") and not run.stderr.contains("mistaken")
    expect since.outgoing_calls("GET").size == 1
  })
}

test "nothing is sent from a listing or a notebook that can't be read" {
  at_station(() => {
    note("M6 north J1 5min")
    if each(true, false) {
      set_peer_behavior("feed", Behavior {
        path: "/incidents",
        body: each("<html>", `{"last_notice":0}`),
      })

      expect run_command("send").exit_code == 4
    } else {
      write_file("data/notebook.json", "")
      expect run_command("send").exit_code == 3
    }

    expect Peers.board.log.is_empty()
  })
}

test "nothing is sent from a listing that gives two incidents the same id" {
  at_station(() => {
    note("M6 north J1 clear")
    incidents = ["north", "south"].map(
      direction => `{"id":1,"details":{"road":"M6","direction":"`
        + direction
        + `","from":"J1","to":"J1","delay_minutes":5}}`
    )
    body = "\{\"last_notice\":0,\"incidents\":[{incidents.join(",")}]\}"
    set_peer_behavior("feed", Behavior { path: "/incidents", body })
    since = checkpoint()
    run = run_command("send")
    expect since.outgoing_calls("POST").is_empty()
    expect run.exit_code == 4 and run.stderr.contains("the same id")
  })
}

test "a listing's closed parts lie inside their incident, and cover one that has no delay" {
  at_station(() => {
    note("A1 north J1 5min")
    (parts, delay, is_taken) = each(
      ("2-5", "", true),
      ("3-5 2-3 3-4", "", true),
      ("3-3", `,"delay_minutes":5`, true),
      ("", `,"delay_minutes":5`, true),
      ("", "", false),
      ("2-4", "", false),
      ("3-5", "", false),
      ("2-3 4-5", "", false),
      ("2-6", "", false),
      ("1-3", `,"delay_minutes":5`, false),
      ("4-3", `,"delay_minutes":5`, false),
    )
    closed = parts.words().map(part => `{"from":"J` + part.replace("-", `","to":"J`) + `"}`)
    body = `{"last_notice":0,"incidents":[{"id":9,"details":{"road":"M6","direction":"north",`
      + `"from":"J2","to":"J5","closed":`
      + "[{closed.join(",")}]{delay}\}\}]\}"
    set_peer_behavior("feed", Behavior { path: "/incidents", body })
    expect run_command("send").exit_code == if is_taken { 0 } else { 4 }
    expect Peers.board.log.size == if is_taken { 1 } else { 0 }
  })
}
