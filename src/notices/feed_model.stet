// What notices do to the feed, as README.md describes it. Only claims use this.
part of notices

// An incident that began after the listing has an id that no notice can name, which is none here.
data Entry { id: IncidentId?, details: Details }

spec fn Incident.entry(self) -> Entry { Entry { id: @id, details: @details } }

// The live incidents, once the feed has taken these notices in turn.
spec fn feed_after(feed: [Incident], sent: [Notice]) -> [Entry] {
  last = sent.last() else return feed.map(incident => incident.entry())
  last.applied_to(feed_after(feed, sent[..sent.size - 1]))
}

spec fn Notice.applied_to(self, board: [Entry]) -> [Entry] {
  kept = board.filter(entry => not (entry.id is some(id) and @replaces(id)))
  if @entry() is some(entry) { kept + [entry] } else { kept }
}

// Whether the notice changes or ends that incident.
spec fn Notice.replaces(self, id: IncidentId) -> Bool {
  match self {
    :new(_) | :split(_) => false
    :update(update) => id == update.id
    :merge(merge) => id == merge.id or merge.absorbs.has(id)
    :all_clear(all_clear) => id == all_clear.id
  }
}

spec fn Notice.entry(self) -> Entry? {
  match self {
    :new(new) => Entry { id: none, details: new.details }
    :split(split) => Entry { id: none, details: split.details }
    :update(update) => Entry { id: update.id, details: update.details }
    :merge(merge) => Entry { id: merge.id, details: merge.details }
    :all_clear(_) => none
  }
}

// What the feed can say of a place. One that's closed has both.
type Mark = blocked | closed

spec fn Details.marks(self, place: Int, mark: Mark) -> Bool {
  match mark {
    :blocked => @covers(place)
    :closed => @closes(place)
  }
}

spec fn shows(board: [Entry], carriageway: Carriageway, place: Int, mark: Mark) -> Bool {
  any entry in board {
    entry.details.is_on(carriageway) and entry.details.marks(place, mark)
  }
}

// The place has that mark just before one of the notices, and doesn't just after it.
spec fn drops(
  notices: [Notice],
  feed: [Incident],
  carriageway: Carriageway,
  place: Int,
  mark: Mark,
) -> Bool {
  any sent in 0..notices.size {
    shows(feed_after(feed, notices[..sent]), carriageway, place, mark)
      and not shows(feed_after(feed, notices[..sent + 1]), carriageway, place, mark)
  }
}

// On this carriageway, the board has one incident for each queue, and no others.
spec fn has_just(board: [Entry], carriageway: Carriageway, current: [Queue]) -> Bool {
  every queue in current {
    any entry in board { entry.details == describe(carriageway, queue) }
  }
    and every entry in board {
      if entry.details.is_on(carriageway) {
        any queue in current { entry.details == describe(carriageway, queue) }
      }
    }
    and every j in 0..board.size {
      every i in 0..j {
        if board[i].details.is_on(carriageway) { board[i].details != board[j].details }
      }
    }
}

spec fn leaves_others_alone(board: [Entry], carriageway: Carriageway, feed: [Incident]) -> Bool {
  every entry: Entry {
    entry.details.is_on(carriageway)
      or board.has(entry) == any incident in feed { incident.entry() == entry }
  }
}

// On this carriageway, the board has one incident for each current queue, and no others.
spec fn is_up_to_date(
  board: [Entry],
  carriageway: Carriageway,
  reports: [Report],
  feed: [Incident],
) -> Bool {
  any current: List<Queue> {
    are_the_queues(current, reports, published_on(feed, carriageway))
      and has_just(board, carriageway, current)
  }
}

// On this carriageway, the listing has just what the board has, in any order and with any ids.
spec fn lists(listing: [Incident], board: [Entry], carriageway: Carriageway) -> Bool {
  is_permutation(details_on(feed_after(listing, []), carriageway), details_on(board, carriageway))
}

spec fn details_on(board: [Entry], carriageway: Carriageway) -> [Details] {
  board.map(entry => entry.details).filter(details => details.is_on(carriageway))
}

spec fn notices_on(batches: [Batch], carriageway: Carriageway) -> [Notice] {
  if batches.first_where(batch => batch.carriageway == carriageway) is some(batch) {
    batch.notices
  } else {
    []
  }
}

// `later` lists the feed as it is once it has taken all of these batches.
spec fn lists_outcome(later: [Incident], feed: [Incident], batches: [Batch]) -> Bool {
  every carriageway: Carriageway {
    lists(later, feed_after(feed, notices_on(batches, carriageway)), carriageway)
  }
}
