// The command line as a whole. The tests of each command are in end_to_end/.
import server/scenarios { Peers, run_command }
import ./end_to_end/station { FakeFeed, at_station }

with scenarios
with Peers = FakeFeed.new()

test "a bad command line, file or time zone exits with 2" {
  at_station(() => {
    for arguments in [
      "",
      "note",
      "add missing",
      "send --every 0s",
      "TZ=Nowhere/Land note M6 north J1 5min",
    ] {
      expect run_command(arguments).exit_code == 2
    }
  })
}
