// Brings the feed up to date with the notebook. Nothing is saved about what was sent, because the
// feed itself is the record of that. So a run can be killed at any point.
import backoff
import io
import ./feed { Feed, FeedError }
import ./notebook_file { NotebookFile, Snapshot }
import ./notices { Notice }
import ./roads { Carriageway }

// Prints each notice that the feed confirms.
pub fn catch_up(feed: Feed, file: NotebookFile) {
  claim if succeeds { last send_due returned :finished }

  // A notebook that's out of reach is reported as that, even if the feed is out of reach too.
  file.check_reachable()

  var retries = backoff.Backoff.new(max_attempts: 4, first_delay: 1s)
  var rejected = Set<Carriageway>()
  loop {
    outcome = send_due(feed, file, edit rejected) catch FeedError(e) {
      if e is :unavailable(_) and retries.wait() { continue }
      fail e
    }

    if outcome is :finished { break }
  }

  if not rejected.is_empty() {
    fail FeedError.rejected("it rejected {rejected.size.with_noun("notice", "notices")}")
  }
}

type Outcome = finished | notes_changed

fn send_due(feed: Feed, file: NotebookFile, edit rejected: Set<Carriageway>) -> Outcome {
  // **Only what's still true is sent,** going by the listing and the latest look at the notebook.
  // Nothing is sent for a carriageway that had already been rejected.
  claim before Feed.publish(_, _, notice) {
    last Feed.listing returned listed
      and last NotebookFile.snapshot returned seen
      and any Snapshot.notebook(source) returned latest {
        source == seen and any carriageway: Carriageway {
          notice.keeps_to(carriageway, listed.incidents)
            and notice.is_true(carriageway, latest.page(carriageway), listed.incidents)
            and not (old rejected).has(carriageway)
        }
      }
  }

  // A notice waits until the feed has confirmed those before it in its batch, and a run doesn't
  // finish until each batch has been confirmed or rejected.
  claim before Feed.publish(_, _, notice) {
    last Feed.listing returned listed
      and any Snapshot.notebook(_) returned loaded {
        any batch in notices.plan(loaded, listed.incidents) {
          any index in 0..batch.notices.size {
            batch.notices[index] == notice and are_confirmed(batch.notices[..index])
          }
        }
      }
  }

  claim if succeeds and result is :finished {
    last Feed.listing returned listed
      and any Snapshot.notebook(_) returned loaded {
        every batch in notices.plan(loaded, listed.incidents) {
          rejected.has(batch.carriageway) or are_confirmed(batch.notices)
        }
      }
  }

  // The notebook is read after the listing has come, and again after each notice.
  claim Feed.listing.calls.size <= 1
  claim before NotebookFile.snapshot(_) { Feed.listing returned _ }
  claim before Feed.publish(_, _, _) {
    after Feed.publish(_, _, _) returned _ { NotebookFile.snapshot returned _ }
      and after Feed.publish(_, _, _) failed _ { NotebookFile.snapshot returned _ }
  }

  // Numbers go on from the listing's, so the feed refuses a notice if anyone else has got in first.
  claim before Feed.publish(_, given, _) {
    last Feed.listing returned listed and is_next_number(given, listed.last_notice)
  }

  // The notebook is read second, so it's never older than what another run has put in the listing.
  listing = feed.listing()
  saved = file.snapshot()
  notebook = saved.notebook()

  var number = listing.last_notice + 1
  batches = notices.plan(notebook, listing.incidents)
  for position, batch in batches {
    invariant is_next_number(number, listing.last_notice)
    invariant every carriageway in old rejected { rejected.has(carriageway) }
    invariant every done in batches[..position] {
      rejected.has(done.carriageway) or are_confirmed(done.notices)
    }

    if rejected.has(batch.carriageway) { continue }
    for index, notice in batch.notices {
      invariant is_next_number(number, listing.last_notice)
      invariant are_confirmed(batch.notices[..index])
      invariant every done in batches[..position] {
        rejected.has(done.carriageway) or are_confirmed(done.notices)
      }

      // On a slow connection, a road can clear while its notice waits its turn.
      if file.snapshot() != saved { return :notes_changed }
      prove notice.keeps_to(batch.carriageway, listing.incidents)
      prove notice.is_true(batch.carriageway, notebook.page(batch.carriageway), listing.incidents)

      // The rest of the batch depends on this notice, but other carriageways don't.
      feed.publish(number, notice) catch :rejected(reason) {
        io.print_error("bulletin: the feed rejected a notice for {batch.carriageway}: {reason}")
        rejected.add(batch.carriageway)
        break
      }

      Console.print("{batch.carriageway}: {notice}")
      number += 1
    }
  }

  :finished
}

spec fn are_confirmed(due: [Notice]) -> Bool {
  every notice in due {
    any Feed.publish(_, _, sent) returned _ { sent == notice }
  }
}

// It's one more than the latest number that the feed has listed or confirmed.
spec fn is_next_number(number: Int, last_listed: Int) -> Bool {
  every Feed.publish(_, earlier, _) returned _ { earlier < number }
    and (number == last_listed + 1
      or any Feed.publish(_, earlier, _) returned _ { number == earlier + 1 })
}
