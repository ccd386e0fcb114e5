import ./samples { Call }

test "following only the queues near a note is the same as following them all" (calls: List<Call>) {
  var page = List<Report>(), trails = List<Trail>()
  for call in calls {
    report = call.report()
    reports.record(edit page, report)
    expected = queues.find_runs(page).map(queue => trail_of(queue, trails, report.stretch))
    follow(edit trails, page, report.stretch)
    expect trails.sorted_by(trail => trail.stretch.from.rank) == expected
  }
}
