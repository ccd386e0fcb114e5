// Plans the notices that bring the feed up to date, and the order to send them in.
//
// There's no backlog of notices. They come only from comparing the feed with what's true now, so
// whatever came and went during a gap in the connection is never mentioned.
part notices/feed_model
part notices/matching
part notices/true_notice
part notices/types
part notices/wording
part proofs/notices

import json { Json }
import ./notebook { Notebook }
import ./queues {
  Published, Queue, are_separate, are_the_queues, is_blocked_counting_feed, is_closed_counting_feed,
}
import ./reports { Blockage, Cause, Minutes, Report, is_clear, is_open }
import ./roads { Carriageway, Direction, Junction, Road, Stretch }
import ./runs { is_in_a_run }
import ./trails { Trail }

// One carriageway's notices, which have to be sent in this order.
pub data Batch { carriageway: Carriageway, notices: List<Notice> }

// Returns all the notices that are due. The connection may not last, so the worst news goes first:
// closures, and then the longest delays. In a tie, it's the carriageway that was seen first.
pub fn plan(notebook: Notebook, feed: [Incident]) -> List<Batch> {
  proved require has_distinct_ids(feed)

  // **Opposite directions are never merged.**
  claim every batch in result {
    every notice in batch.notices { notice.keeps_to(batch.carriageway, feed) }
  }

  // **Only what's still true is sent.**
  claim every batch in result {
    every notice in batch.notices {
      notice.is_true(batch.carriageway, notebook.page(batch.carriageway), feed)
    }
  }

  // **A queue that has moved isn't announced again,** and belongs to the nearest incident on its
  // trail.
  claim every batch in result {
    every notice in batch.notices {
      notice.has_true_origin(batch.carriageway, notebook.trails_on(batch.carriageway), feed)
    }
  }

  // **No place drops off the feed unless a reporter saw it clear,** even between two notices.
  claim every batch in result {
    every place: Int {
      if drops(batch.notices, feed, batch.carriageway, place, :blocked) {
        is_clear(notebook.page(batch.carriageway), place)
      }
    }
  }

  // **A closed place stays closed on the feed unless a reporter saw it open or clear,** even
  // between two notices.
  claim every batch in result {
    every place: Int {
      if drops(batch.notices, feed, batch.carriageway, place, :closed) {
        is_open(notebook.page(batch.carriageway), place)
      }
    }
  }

  // Carriageways with a closure to announce go first.
  claim every j in 0..result.size {
    every i in 0..j { result[i].has_closure() or not result[j].has_closure() }
  }

  // **All that's due is planned.** A batch leaves its carriageway up to date, and one with no batch
  // is so already.
  claim every batch in result {
    is_up_to_date(
      feed_after(feed, batch.notices),
      batch.carriageway,
      notebook.page(batch.carriageway),
      feed,
    )
  }

  claim every carriageway in notebook.carriageways() {
    any batch in result { batch.carriageway == carriageway }
      or is_up_to_date(feed_after(feed, []), carriageway, notebook.page(carriageway), feed)
  }

  // Nothing is sent again for a carriageway that's up to date.
  claim every batch in result {
    notebook.carriageways().has(batch.carriageway)
      and not is_up_to_date(
        feed_after(feed, []),
        batch.carriageway,
        notebook.page(batch.carriageway),
        feed,
      )
  }

  // Batches don't affect each other, so any of them can be held back or cut short.
  claim every batch in result {
    leaves_others_alone(feed_after(feed, batch.notices), batch.carriageway, feed)
  }

  claim every j in 0..result.size {
    every i in 0..j { result[i].carriageway != result[j].carriageway }
  }

  var batches = List<Batch>()
  var carriageways = notebook.carriageways()
  carriageways.sort_with((one, other) => notebook.was_seen_before(one, other))
  for index, carriageway in carriageways {
    invariant every batch in batches {
      carriageways[..index].has(batch.carriageway)
        and not batch.notices.is_empty()
        and batch.notices == plan_carriageway(
          batch.carriageway,
          notebook.page(batch.carriageway),
          notebook.trails_on(batch.carriageway),
          feed,
        )
    }

    invariant every done in carriageways[..index] {
      any batch in batches { batch.carriageway == done }
        or is_up_to_date(feed_after(feed, []), done, notebook.page(done), feed)
    }

    invariant every j in 0..batches.size {
      every i in 0..j { batches[i].carriageway != batches[j].carriageway }
    }

    notices = plan_carriageway(
      carriageway,
      notebook.page(carriageway),
      notebook.trails_on(carriageway),
      feed,
    )
    if not notices.is_empty() { batches.push(Batch { carriageway, notices }) }
  }

  batches.sorted_by(batch => (not batch.has_closure(), -batch.worst_delay()))
}

// Returns the notices that are due on one carriageway, in the order to send them.
fn plan_carriageway(
  carriageway: Carriageway,
  reports: [Report],
  trails: [Trail],
  feed: [Incident],
) -> List<Notice> {
  proved require has_distinct_ids(feed)
  claim every notice in result { notice.keeps_to(carriageway, feed) }
  claim every notice in result { notice.is_true(carriageway, reports, feed) }
  claim every notice in result { notice.has_true_origin(carriageway, trails, feed) }
  claim leaves_others_alone(feed_after(feed, result), carriageway, feed)
  claim every place: Int {
    if drops(result, feed, carriageway, place, :blocked) { is_clear(reports, place) }
  }

  claim every place: Int {
    if drops(result, feed, carriageway, place, :closed) { is_open(reports, place) }
  }

  claim is_up_to_date(feed_after(feed, result), carriageway, reports, feed)
  claim if is_up_to_date(feed_after(feed, []), carriageway, reports, feed) { result.is_empty() }

  listed = feed.filter(incident => incident.is_on(carriageway))
  published = listed.map(incident => incident.published())
  current = queues.find(reports, published)
  proof any_list_of_the_queues_will_do(
    feed_after(feed, []),
    carriageway,
    reports,
    feed,
    published,
    current,
  )
  proof listed_place_is_blocked_or_clear(carriageway, reports, feed)
  proof listed_closure_is_closed_or_open(carriageway, reports, feed)

  match_queues(carriageway, in_sending_order(current, trails, listed), trails, feed)
}

// Queues that have moved are sent first, while the incident that they left is still on their trail.
// Both they and the rest go from the highest junction down. All-clears follow them all.
fn in_sending_order(current: [Queue], trails: [Trail], listed: [Incident]) -> List<Queue> {
  claim is_permutation(result, current)
  claim if are_separate(current) { are_separate(result) }

  current.sorted_by(queue => {
    has_moved = incident_left_by(queue, trails, listed) is not none
    (not has_moved, -queue.run.first)
  })
}

fn Batch.has_closure(self) -> Bool {
  @notices.any(notice => notice.details() is some(details) and not details.closed.is_empty())
}

// This is 0 if the batch gives no delay.
fn Batch.worst_delay(self) -> Int {
  @notices.filter_map(notice => notice.details()?.delay_minutes).max() else 0
}

fn Incident.published(self) -> Published {
  Published {
    stretch: @details.stretch(),
    blockage: Blockage { delay_minutes: @details.delay_minutes, cause: @details.cause },
    closed: @details.closed,
  }
}

// **Nothing is announced twice.** Once the feed has taken a plan, the next one is empty.
pub proof fn second_plan_is_empty(notebook: Notebook, feed: [Incident], later: [Incident]) {
  require has_distinct_ids(feed), has_distinct_ids(later)

  claim if plan(notebook, feed) returns first and plan(notebook, later) returns second {
    if lists_outcome(later, feed, first) { second.is_empty() }
  }

  if plan(notebook, feed) returns first
      and plan(notebook, later) returns second
      and second.size > 0 {
    carriageway = second[0].carriageway
    sent = notices_on(first, carriageway)
    board = feed_after(feed, sent)
    if lists(later, board, carriageway) {
      listing_is_up_to_date(later, sent, carriageway, notebook.page(carriageway), feed)
    }
  }
}
