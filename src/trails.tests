import random
import ./samples { Call, blocked, cleared }

test "following only the queues near a note is the same as following them all" (calls: List<Call>) {
  var page = List<Report>(), trails = List<Trail>()
  for call in calls {
    report = call.report()
    earlier = trails
    follow(edit trails, edit page, report)
    expected = queues.find_runs(page).map(queue => trail_of(queue, earlier, report.stretch))
    expect trails.sorted_by(trail => trail.stretch.from.rank) == expected
  }
}

// A model that needs no queues. In time order, a blockage joins the trails that it meets, and a
// clear leaves what's on either side of it.
fn model_trails(arrivals: [Report]) -> List<Trail> {
  var trails = List<Trail>()
  for report in arrivals.sorted_by(report => (report.at, report.condition is :clear)) {
    noted = report.stretch
    met = trails.filter(trail => trail.stretch.overlaps(noted))
    trails.retain(trail => not met.has(trail))
    if report.condition is :clear {
      for trail in met {
        (from, to) = (trail.stretch.from, trail.stretch.to)
        if from.rank < noted.from.rank {
          trails.push(Trail { ..trail, stretch: Stretch.between(from, noted.from) })
        }

        if noted.to.rank < to.rank {
          trails.push(Trail { ..trail, stretch: Stretch.between(noted.to, to) })
        }
      }
    } else {
      var joined = Trail { stretch: noted, ground: noted }
      for trail in met {
        joined.stretch = joined.stretch.spanning(trail.stretch)
        joined.ground = joined.ground.spanning(trail.ground)
      }

      trails.push(joined)
    }
  }

  along_the_road(trails)
}

fn along_the_road(trails: [Trail]) -> List<Trail> {
  trails.sorted_by(trail => trail.stretch.from.rank)
}

test "with notes up to a day late, the trails match a simple model" (seed: u64) {
  var rng = random.new(seed), history = History.begin([])
  arrivals = samples.late_arrivals(edit rng)
  for index, report in arrivals {
    history.add(report)
    expect along_the_road(history.trails()) == model_trails(arrivals[..=index])
  }
}

test "however late notes are, each queue has one trail" (calls: List<Call>) {
  arrivals = calls.map(call => Report { ..call.report(), at: Moment.epoch() + 12h * call.minute })
  var history = History.begin([])
  for report in arrivals { history.add(report) }
  expect along_the_road(history.trails()).map(trail => trail.stretch)
    == queues.find_runs(arrivals).map(queue => queue.stretch())
}

test "a queue that comes every day doesn't fill the history" {
  var history = History.begin([])
  for day in 0..365 {
    history.add(blocked(day * 1440, 1, 3, 20))
    history.add(cleared(day * 1440 + 60, 1, 3))
  }

  expect history.settled.size == 2 and history.last_day.size == 3
}
