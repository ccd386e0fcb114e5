// Lemmas for the claims in notices.stet.
part of notices

proof fn listed_place_is_blocked_or_clear(
  carriageway: Carriageway,
  reports: [Report],
  feed: [Incident],
) {
  claim every incident in feed {
    every place: Int {
      if incident.details.is_on(carriageway) and incident.details.covers(place) {
        is_blocked_counting_feed(reports, published_on(feed, carriageway), place)
          or is_clear(reports, place)
      }
    }
  }
}

proof fn listed_closure_is_closed_or_open(
  carriageway: Carriageway,
  reports: [Report],
  feed: [Incident],
) {
  claim every incident in feed {
    every place: Int {
      if incident.details.is_on(carriageway) and incident.details.closes(place) {
        is_closed_counting_feed(reports, published_on(feed, carriageway), place)
          or is_open(reports, place)
      }
    }
  }
}

proof fn rounding_keeps_consistency(carriageway: Carriageway, queue: Queue) {
  require every place: Int {
    if is_in_a_run(queue.closed, place) {
      queue.run.covers(place)
    } else {
      queue.blockage.delay_minutes is not none or not queue.run.covers(place)
    }
  }

  claim describe(carriageway, queue).is_consistent()

  prove every part in queue.closed {
    is_in_a_run(queue.closed, part.first) and is_in_a_run(queue.closed, part.last)
  }

  prove if queue.blockage.delay_minutes is none {
    is_in_a_run(queue.closed, queue.run.first) and is_in_a_run(queue.closed, queue.run.last)
  }
}

// ## Following the feed through a batch

// What `match_queues` is given, and the incident that each queue has left.
spec data Job {
  carriageway: Carriageway,
  current: List<Queue>,
  left: List<IncidentId?>,
  trails: List<Trail>,
  feed: List<Incident>,
}

spec fn Job.is_sound(self) -> Bool {
  are_separate(@current) and has_distinct_ids(@feed) and @left.size == @current.size
}

// The index of the queue that an incident lives on as, or the number of queues if there's none.
spec fn Job.heir(self, entry: Entry) -> Int {
  if not entry.details.is_on(@carriageway) { return @current.size }
  @last_on(entry.details)
    else @left.find_last_where(id => id is not none and id == entry.id)
    else @current.size
}

spec fn Job.last_on(self, details: Details) -> Int? {
  @current.find_last_where(
    queue => details.from.place() <= queue.run.last and queue.run.first <= details.to.place()
  )
}

// There's a match for each incident on the carriageway, with the right heir.
spec fn Job.has_matches(self, matches: [Match]) -> Bool {
  every each in matches {
    @feed.has(each.incident) and (each.heir else @current.size) == @heir(each.incident.entry())
  }
    and every incident in @feed {
      if incident.is_on(@carriageway) {
        any each in matches { each.incident == incident }
      }
    }
}

// `passed` has the incidents that have had their turn for an all-clear.
spec fn Job.has_ended(self, incident: Incident, passed: [Incident]) -> Bool {
  @heir(incident.entry()) == @current.size and passed.has(incident)
}

// The board has the queues before `done`, each once, in place of the incidents that they inherit.
// The other listed incidents are still there, unless they've ended.
spec fn Job.is_partway(self, board: [Entry], done: Int, passed: [Incident]) -> Bool {
  0 <= done <= @current.size
    and every incident in @feed {
      @heir(incident.entry()) < done or @has_ended(incident, passed) or board.has(incident.entry())
    }
    and every entry in board {
      if @heir(entry) < done {
        entry.details == describe(@carriageway, @current[@heir(entry)])
          and every incident in @feed { entry.id != incident.id or @heir(incident.entry()) < done }
      } else {
        any incident in @feed {
          entry == incident.entry() and not @has_ended(incident, passed)
        }
      }
    }
    and every index in 0..done {
      any entry in board { entry.details == describe(@carriageway, @current[index]) }
    }
    and every j in 0..board.size {
      every i in 0..j {
        board[i].details != board[j].details
          or (@heir(board[i]) >= done and board[i].id != board[j].id)
      }
    }
}

// The place was listed with that mark, and no queue gives it that now.
spec fn may_drop(
  place: Int,
  mark: Mark,
  carriageway: Carriageway,
  current: [Queue],
  feed: [Incident],
) -> Bool {
  every queue in current {
    not (queue.run.covers(place) and (mark is :blocked or is_in_a_run(queue.closed, place)))
  }
    and any incident in feed {
      incident.details.is_on(carriageway) and incident.details.marks(place, mark)
    }
}

spec fn Job.may_drop(self, place: Int, mark: Mark) -> Bool {
  may_drop(place, mark, @carriageway, @current, @feed)
}

spec fn Job.drops_fairly(self, notices: [Notice]) -> Bool {
  every place: Int, mark: Mark {
    if drops(notices, @feed, @carriageway, place, mark) { @may_drop(place, mark) }
  }
}

proof fn queue_is_its_own_heir(job: Job, index: Int) {
  require are_separate(job.current), 0 <= index < job.current.size
  claim job.last_on(describe(job.carriageway, job.current[index])) == index
}

proof fn one_more_notice(job: Job, notices: [Notice], notice: Notice) {
  require job.drops_fairly(notices)

  spec board = feed_after(job.feed, notices)

  require every place: Int, mark: Mark {
    if shows(board, job.carriageway, place, mark) {
      shows(notice.applied_to(board), job.carriageway, place, mark) or job.may_drop(place, mark)
    }
  }

  claim feed_after(job.feed, notices + [notice]) == notice.applied_to(board)
  claim job.drops_fairly(notices + [notice])
}

proof fn queue_is_published(job: Job, board: [Entry], index: Int, notice: Notice) {
  require job.is_sound(), 0 <= index < job.current.size, job.is_partway(board, index, [])
  require notice.details() == describe(job.carriageway, job.current[index])
  require every id: IncidentId {
    notice.replaces(id)
      == any incident in job.feed { incident.id == id and job.heir(incident.entry()) == index }
  }

  claim job.is_partway(notice.applied_to(board), index + 1, [])
  claim every place: Int, mark: Mark {
    if shows(board, job.carriageway, place, mark) {
      shows(notice.applied_to(board), job.carriageway, place, mark) or job.may_drop(place, mark)
    }
  }

  queue_is_its_own_heir(job, index)
  prove every entry in board {
    (entry.id is some(id) and notice.replaces(id)) == (job.heir(entry) == index)
  }
}

proof fn queue_was_right(job: Job, board: [Entry], index: Int) {
  require job.is_sound(), 0 <= index < job.current.size, job.is_partway(board, index, [])
  require any only in job.feed {
    only.details == describe(job.carriageway, job.current[index]) and every incident in job.feed {
      job.heir(incident.entry()) != index or incident.id == only.id
    }
  }

  claim job.is_partway(board, index + 1, [])
}

proof fn incident_is_passed(job: Job, board: [Entry], passed: [Incident], incident: Incident) {
  require job.is_sound(), job.is_partway(board, job.current.size, passed)
  require job.feed.has(incident), incident.details.is_on(job.carriageway)

  spec after = Notice.all_clear(AllClear { id: incident.id }).applied_to(board)
  claim job.is_partway(
    if job.heir(incident.entry()) == job.current.size { after } else { board },
    job.current.size,
    passed + [incident],
  )
  claim every place: Int, mark: Mark {
    if job.heir(incident.entry()) == job.current.size
        and shows(board, job.carriageway, place, mark) {
      shows(after, job.carriageway, place, mark) or job.may_drop(place, mark)
    }
  }

  prove every index in 0..job.current.size {
    job.last_on(describe(job.carriageway, job.current[index])) == index
  }
}

proof fn all_is_done(job: Job, board: [Entry], passed: [Incident]) {
  require job.is_sound(), job.is_partway(board, job.current.size, passed)
  require every incident in job.feed {
    passed.has(incident) == incident.details.is_on(job.carriageway)
  }

  claim has_just(board, job.carriageway, job.current)
  claim leaves_others_alone(board, job.carriageway, job.feed)
}

// ## Which incidents a notice names

// If the queue at this index is on no incident, it has left the nearest on its trail, if any.
spec fn Job.has_left_nearest(self, index: Int) -> Bool {
  queue = @current.get(index) else return false
  left = @left.get(index) else return false
  if any incident in @feed { incident.is_on(@carriageway) and incident.overlaps(queue) } {
    return left is none
  }

  details = describe(@carriageway, queue)
  if left is none {
    return every incident in @feed {
      not (incident.is_on(@carriageway) and details.has_been_on(incident, @trails))
    }
  }

  any incident in @feed {
    left == incident.id
      and incident.is_on(@carriageway)
      and details.belongs_to(incident, @carriageway, @trails, @feed)
  }
}

// These are the matches of the incidents that the queue at this index overlaps or has left.
spec fn Job.has_related(self, related: [Match], index: Int) -> Bool {
  queue = @current.get(index) else return false
  left = @left.get(index) else return false
  every each in related {
    @feed.has(each.incident)
      and each.incident.is_on(@carriageway)
      and (each.incident.overlaps(queue) or left == each.incident.id)
  }
    and every incident in @feed {
      if incident.is_on(@carriageway) and (incident.overlaps(queue) or left == incident.id) {
        any each in related { each.incident == incident }
      }
    }
}

proof fn nearest_is_found(job: Job, listed: List<Incident>, index: Size) {
  require job.is_sound(), index < job.current.size
  require listed == job.feed.filter(incident => incident.is_on(job.carriageway))
  require job.left[index] == incident_left_by(job.current[index], job.trails, listed)
  claim job.has_left_nearest(index)
}

proof fn origin_is_true(job: Job, related: List<Match>, index: Size, notice: Notice) {
  require job.is_sound(), index < job.current.size
  require job.has_left_nearest(index), job.has_related(related, index)
  require choose_notice(describe(job.carriageway, job.current[index]), index, related) == notice
  claim notice.has_true_origin(job.carriageway, job.trails, job.feed)
  claim notice.joins_only_those_under(job.current[index], job.feed)
}

// ## Planning again

proof fn every_incident_has_an_heir(job: Job) {
  require job.is_sound(), has_just(feed_after(job.feed, []), job.carriageway, job.current)
  claim every incident in job.feed {
    if incident.details.is_on(job.carriageway) {
      job.heir(incident.entry()) < job.current.size
        and incident.details == describe(job.carriageway, job.current[job.heir(incident.entry())])
    }
  }
}

proof fn queue_has_one_match(job: Job, matches: [Match], index: Size) {
  require job.is_sound(), has_just(feed_after(job.feed, []), job.carriageway, job.current)
  require job.has_matches(matches), index < job.current.size
  claim inherits_just(describe(job.carriageway, job.current[index]), index, matches)

  every_incident_has_an_heir(job)
  spec details = describe(job.carriageway, job.current[index])
  prove every one in job.feed {
    every other in job.feed {
      if one.details == details and other.details == details { one == other }
    }
  }
}

proof fn any_list_of_the_queues_will_do(
  board: [Entry],
  carriageway: Carriageway,
  reports: [Report],
  feed: [Incident],
  published: [Published],
  current: [Queue],
) {
  require published == published_on(feed, carriageway)

  require are_the_queues(current, reports, published)

  claim if is_up_to_date(board, carriageway, reports, feed) {
    has_just(board, carriageway, current)
  }

  prove every other: List<Queue> {
    if are_the_queues(other, reports, published) and has_just(board, carriageway, other) {
      has_just(board, carriageway, current)
    }
  } by {
    prove every queue in other { current.has(queue) } by {
      // Both lists have the same queues, since there's only one way to join the places.
      queues.current_queue_is_found(current, reports, published, queue)
    }
  }
}

proof fn listing_has_the_same_queues(
  later: [Incident],
  board: [Entry],
  carriageway: Carriageway,
  current: [Queue],
) {
  require lists(later, board, carriageway), has_just(board, carriageway, current)
  claim has_just(feed_after(later, []), carriageway, current)

  // `has_just` comes down to counts, which don't depend on order or ids.
  only_details_count(board, carriageway, current)
}

spec fn describes_each_once(shown: [Details], carriageway: Carriageway, current: [Queue]) -> Bool {
  every details: Details {
    shown.count_of(details)
      == if any queue in current { details == describe(carriageway, queue) } { 1 } else { 0 }
  }
}

proof fn only_details_count(board: [Entry], carriageway: Carriageway, current: [Queue]) {
  spec shown = details_on(board, carriageway)
  claim has_just(board, carriageway, current) == describes_each_once(shown, carriageway, current)

  prove every details: Details {
    shown.count_of(details) >= 0
      and (shown.count_of(details) >= 1)
        == (details.is_on(carriageway) and any entry in board { entry.details == details })
      and (shown.count_of(details) >= 2)
        == (details.is_on(carriageway) and has_twice(board, details))
  } by {
    count_in_board(board, carriageway, details)
  }
}

spec fn has_twice(board: [Entry], details: Details) -> Bool {
  any j in 0..board.size {
    any i in 0..j { board[i].details == details and board[j].details == details }
  }
}

proof fn count_in_board(board: [Entry], carriageway: Carriageway, details: Details) {
  spec count = details_on(board, carriageway).count_of(details)
  claim (count >= 1)
    == (details.is_on(carriageway) and any entry in board { entry.details == details })
  claim (count >= 2) == (details.is_on(carriageway) and has_twice(board, details))
  if board.size > 0 {
    count_in_board(board[..board.size - 1], carriageway, details)
  }
}

proof fn listing_publishes_the_queues(
  later: [Incident],
  carriageway: Carriageway,
  current: [Queue],
) {
  require has_just(feed_after(later, []), carriageway, current)
  claim queues.are_published_as(current, published_on(later, carriageway))

  prove every i in 0..later.size { feed_after(later, [])[i].details == later[i].details }
}

proof fn listing_is_up_to_date(
  later: [Incident],
  sent: [Notice],
  carriageway: Carriageway,
  reports: [Report],
  feed: [Incident],
) {
  spec board = feed_after(feed, sent)

  require feed.size <= Size.max_items(), later.size <= Size.max_items()
  require lists(later, board, carriageway), is_up_to_date(board, carriageway, reports, feed)

  claim is_up_to_date(feed_after(later, []), carriageway, reports, later)

  spec earlier = published_on(feed, carriageway)
  spec now = published_on(later, carriageway)
  prove every current: List<Queue> {
    if are_the_queues(current, reports, earlier) and has_just(board, carriageway, current) {
      are_the_queues(current, reports, now)
        and has_just(feed_after(later, []), carriageway, current)
    }
  } by {
    listing_has_the_same_queues(later, board, carriageway, current)
    listing_publishes_the_queues(later, carriageway, current)
    queues.publishing_keeps_queues(current, reports, earlier, now)
  }
}
