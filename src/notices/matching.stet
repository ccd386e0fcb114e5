// Matches one carriageway's queues to its incidents on the feed, and gives each its notice.
part of notices

// Returns a notice for each queue that needs one, in the order given, and then the all-clears.
fn match_queues(
  carriageway: Carriageway,
  current: [Queue],
  trails: [Trail],
  feed: [Incident],
) -> List<Notice> {
  proved require are_separate(current), has_distinct_ids(feed)

  // **Opposite directions are never merged,** since a notice names only this carriageway's
  // incidents.
  claim every notice in result { notice.keeps_to(carriageway, feed) }

  // **Only what's still true is sent.** An all-clear is for an incident with no queue left on it.
  // Any other notice describes a current queue, and calls it new only if none of it is on the feed.
  claim every notice in result {
    if notice is :all_clear(all_clear) {
      any incident in feed {
        incident.id == all_clear.id
          and incident.is_on(carriageway)
          and every queue in current { not incident.overlaps(queue) }
      }
    } else {
      any queue in current {
        notice.details() == describe(carriageway, queue)
          and notice.joins_only_those_under(queue, feed)
          and if notice is :new(_) {
            every incident in feed {
              not (incident.is_on(carriageway) and incident.overlaps(queue))
            }
          }
      }
    }
  }

  claim every notice in result { notice.has_true_origin(carriageway, trails, feed) }

  // The feed ends up with just these queues, and loses no part or closure of one on the way.
  claim has_just(feed_after(feed, result), carriageway, current)
  claim leaves_others_alone(feed_after(feed, result), carriageway, feed)
  claim if has_just(feed_after(feed, []), carriageway, current) { result.is_empty() }
  claim every place: Int, mark: Mark {
    if drops(result, feed, carriageway, place, mark) {
      may_drop(place, mark, carriageway, current, feed)
    }
  }

  listed = feed.filter(incident => incident.is_on(carriageway))
  left = current.map(queue => incident_left_by(queue, trails, listed))
  matches = listed.map(incident => Match {
    incident,
    heir: current.find_last_where(queue => incident.overlaps(queue))
      else left.find_last_where(id => id == incident.id),
  })

  var notices = List<Notice>()
  spec job = Job { carriageway, current, left, trails, feed }
  prove every each in matches { is_listed(feed, each.incident.id, carriageway) }
  prove job.has_matches(matches)
  spec is_quiet = has_just(feed_after(feed, []), carriageway, current)
  for index, queue in current {
    // The notices so far put the earlier queues on the feed.
    invariant job.is_partway(feed_after(feed, notices), index, [])

    // None of them drops a place that still has a queue.
    invariant job.drops_fairly(notices)

    related =
      matches.filter(each => each.incident.overlaps(queue) or left[index] == each.incident.id)

    prove every incident in feed {
      if job.heir(incident.entry()) == index {
        any each in related { each.incident == incident and each.heir == index }
      }
    }

    prove job.has_related(related, index)
    proof if is_quiet { queue_has_one_match(job, matches, index) }
    prove if is_quiet { inherits_just(describe(carriageway, queue), index, related) }
    if choose_notice(describe(carriageway, queue), index, related) is some(notice) {
      prove every id: IncidentId {
        if notice.replaces(id) { is_listed(feed, id, carriageway) }
      }

      proof nearest_is_found(job, listed, index)
      proof origin_is_true(job, related, index, notice)
      proof queue_is_published(job, feed_after(feed, notices), index, notice)
      proof one_more_notice(job, notices, notice)
      notices.push(notice)
    } else {
      proof queue_was_right(job, feed_after(feed, notices), index)
    }
  }

  for index, each in matches {
    // Every queue is on the feed, and the incidents with no heir are leaving it one by one.
    invariant job.is_partway(feed_after(feed, notices), current.size, listed[..index])

    proof incident_is_passed(job, feed_after(feed, notices), listed[..index], each.incident)
    if each.heir is none {
      proof one_more_notice(job, notices, :all_clear(AllClear { id: each.incident.id }))
      notices.push(:all_clear(AllClear { id: each.incident.id }))
    }
  }

  // With every queue published and every incident passed, the feed has just the queues.
  proof all_is_done(job, feed_after(feed, notices), listed)
  notices
}

// An incident lives on as the last queue that it overlaps, or else the last that has left it.
// `heir` is that queue's index. So its other parts are published before it shrinks, and a stretch
// that's still blocked never drops off the feed, even if the connection fails partway.
data Match { incident: Incident, heir: Size? }

// The queue at this index inherits one incident, which has these details.
spec fn inherits_just(details: Details, index: Int, matches: [Match]) -> Bool {
  any only in matches {
    only.heir == index
      and only.incident.details == details
      and every each in matches { each.heir != index or each.incident == only.incident }
  }
}

// `matches` has the incidents that this queue overlaps, or the one that it has left. Returns none
// if the feed already has the queue right.
fn choose_notice(details: Details, index: Int, matches: [Match]) -> Notice? {
  claim if result is some(:merge(merge)) {
    every id in merge.absorbs {
      any each in matches { each.incident.id == id }
    }
  }

  claim (result is some(:new(_))) == matches.is_empty()
  claim if result is some(:split(split)) {
    any each in matches { each.incident.id == split.parent }
  }

  // The queue takes the place of just the incidents that it inherits.
  claim if result is some(notice) {
    notice.details() == details and every id: IncidentId {
      notice.replaces(id) == any each in matches { each.heir == index and each.incident.id == id }
    }
  } else {
    any only in matches {
      only.incident.details == details
        and every each in matches { each.heir != index or each.incident.id == only.incident.id }
    }
  }

  claim if inherits_just(details, index, matches) { result is none }

  parent = matches.first() else return :new(New { details })

  inherited = matches.filter(each => each.heir == index).map(each => each.incident)
  oldest = inherited.min_by(incident => incident.id)
    else return :split(Split { parent: parent.incident.id, details })

  absorbs = inherited.map(incident => incident.id).filter(id => id != oldest.id)

  prove every incident in inherited { incident.id == oldest.id or absorbs.has(incident.id) }
  if not absorbs.is_empty() { return :merge(Merge { id: oldest.id, absorbs, details }) }
  prove every incident in inherited { incident.id == oldest.id }

  if oldest.details == details { none } else { :update(Update { id: oldest.id, details }) }
}

// A queue that's on no listed incident belongs to just one of those on its trail. A trail doesn't
// say when the queue was where, so others may have begun behind it, and the nearest is a guess.
fn incident_left_by(queue: Queue, trails: [Trail], listed: [Incident]) -> IncidentId? {
  if listed.any(incident => incident.overlaps(queue)) { return none }

  stretch = queue.run.stretch()
  on_trail = listed.filter(
    incident => trails.any(
      trail => trail.stretch == stretch and trail.ground.overlaps(incident.details.stretch())
    )
  )
  on_trail.min_by(incident => (stretch.distance_to(incident.details.stretch()), incident.id))?.id
}

fn Incident.overlaps(self, queue: Queue) -> Bool {
  claim every place: Int {
    if @details.from.place() <= place <= @details.to.place() and queue.run.covers(place) { result }
  }

  queue.run.overlaps(@details.stretch())
}

fn describe(carriageway: Carriageway, queue: Queue) -> Details {
  claim result.road == carriageway.road and result.direction == carriageway.direction
  claim result.delay_minutes == queue.blockage.delay_minutes
    and result.cause == queue.blockage.cause

  // It reaches no further than the nearest junctions.
  claim queue.run.first - 1 <= result.from.place() and result.to.place() <= queue.run.last + 1

  // It gives all that's closed as closed, and each part no further than the nearest junctions.
  claim result.closed.size == queue.closed.size and every i in 0..queue.closed.size {
    queue.closed[i].first - 1 <= result.closed[i].from.place()
      and result.closed[i].to.place() <= queue.closed[i].last + 1
  }

  claim every place: Int {
    if queue.run.covers(place) and is_in_a_run(queue.closed, place) { result.closes(place) }
  }

  // Once it's published, the queue matches its incident, and so can't be new again.
  claim result.from.place() <= queue.run.first and queue.run.last <= result.to.place()

  stretch = queue.run.stretch()
  Details {
    road: carriageway.road,
    direction: carriageway.direction,
    from: stretch.from,
    to: stretch.to,
    delay_minutes: queue.blockage.delay_minutes,
    cause: queue.blockage.cause,
    closed: queue.closed_stretches(),
  }
}
