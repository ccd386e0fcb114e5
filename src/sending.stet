// Brings the feed up to date with the notebook. Nothing is saved about what was sent, because the
// feed itself is the record of that. So a run can be killed at any point.
import backoff
import io
import ./feed { Feed, FeedError }
import ./notebook { NotebookFile }
import ./notices
import ./roads { Carriageway }

// Prints each notice that the feed confirms.
pub fn catch_up(feed: Feed, file: NotebookFile) {
  var retries = backoff.Backoff.new(max_attempts: 4, first_delay: 1s)
  var rejected = Set<Carriageway>()
  loop {
    outcome = send_due(feed, file, edit rejected) catch FeedError(e) {
      if e is :unavailable(_) and retries.wait() { continue }
      fail e
    }

    if outcome is :finished { break }
  }

  if not rejected.is_empty() {
    fail FeedError.rejected("it rejected {rejected.size.with_noun("notice", "notices")}")
  }
}

type Outcome = finished | notes_changed

fn send_due(feed: Feed, file: NotebookFile, edit rejected: Set<Carriageway>) -> Outcome {
  // The notebook is read second, so it's never older than what another run has put in the listing.
  listing = feed.listing()
  notebook = file.load()

  var number = listing.last_notice + 1
  for batch in notices.plan(notebook, listing.incidents) {
    if rejected.has(batch.carriageway) { continue }
    for notice in batch.notices {
      // On a slow connection, a road can clear while its notice waits its turn.
      if file.load() != notebook { return :notes_changed }

      // The rest of the batch depends on this notice, but other carriageways don't.
      feed.publish(number, notice) catch :rejected(reason) {
        io.print_error("bulletin: the feed rejected a notice for {batch.carriageway}: {reason}")
        rejected.add(batch.carriageway)
        break
      }

      Console.print("{batch.carriageway}: {notice}")
      number += 1
    }
  }

  :finished
}
