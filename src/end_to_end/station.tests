// Helpers for the tests in this folder, which run the real main on a simulated machine. Each test
// begins on 2027-03-01 at 09:00 UTC.
import json
import server/scenarios {
  CommandResult, FakeResponse, PeerRequest, Peers, peer_address, run_command,
}
import /src/fake_feed { Board }
import /src/main as bulletin

// A cache stands in front of the feed, and repeats its last listing unless it's told not to.
pub shared type FakeFeed {
  pub readonly board: Board = Board {},
  pub readonly history: List<Board> = [],  // The board after each notice.
  cached_listing: Text? = none,
}

pub fn FakeFeed.new() -> FakeFeed { FakeFeed {} }

pub FakeFeed is Peers {
  fn respond(edit self, request: PeerRequest) -> FakeResponse {
    if request.header("authorization") != "Bearer placeholder" {
      return FakeResponse { status: 401 }
    }

    last = @board.log.size
    match request.route {
      ["GET", "incidents"] => {
        if @cached_listing is some(cached) and request.header("cache-control") != "no-cache" {
          return FakeResponse { body: cached }
        }

        body = "\{\"last_notice\":{last},\"incidents\":{@board.incidents_json()}\}"
        @cached_listing = body
        FakeResponse { body }
      }
      ["POST", "notices"] => {
        if request.int_at("number") != last + 1 { return FakeResponse { status: 409 } }
        if request.body.contains("NOWHERE") { return FakeResponse { status: 422 } }
        @board.apply(json.parse(request.body).at("notice")) catch e { panic("a bad notice: {e}") }
        @history.push(@board)
        FakeResponse { status: 201 }
      }
      else => FakeResponse { status: 404 }
    }
  }
}

pub fn at_station(scene: fn()) {
  variables: [Str] = ["FEED_URL={peer_address("feed")}", "FEED_TOKEN=placeholder"]
  scenarios.run(bulletin.main, autostart: false, settings: variables, scene)
}

pub fn note(line: Str) { expect run_command("note {line}") == CommandResult {} }

pub fn overruled_note(line: Str) {
  run = run_command("note {line}")
  expect run.exit_code == 0 and run.stdout == "" and run.stderr.contains("overruled")
}

// The command has to succeed, with no warning.
fn printed_by(command: Str) -> List<Text> {
  run = run_command(command)
  expect run.stderr == "" and run.exit_code == 0
  run.stdout.lines().map(line => "{line}")
}

pub fn sent() -> List<Text> { printed_by("send") }

pub fn script_lines(options: Str) -> List<Text> { printed_by("script {options}") }
