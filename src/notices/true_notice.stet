// What it means for a notice to be true. Only claims use this.
part of notices

spec fn is_listed(feed: [Incident], id: IncidentId, carriageway: Carriageway) -> Bool {
  any incident in feed {
    incident.id == id
      and incident.details.road == carriageway.road
      and incident.details.direction == carriageway.direction
  }
}

spec fn Details.is_on(self, carriageway: Carriageway) -> Bool {
  @road == carriageway.road and @direction == carriageway.direction
}

spec fn Details.covers(self, place: Int) -> Bool { @from.place() <= place <= @to.place() }

spec fn Details.closes(self, place: Int) -> Bool {
  @covers(place) and any part in @closed { part.covers(place) }
}

spec fn published_on(feed: [Incident], carriageway: Carriageway) -> [Published] {
  claim result.size <= feed.size

  feed.filter(incident => incident.details.is_on(carriageway)).map(incident => incident.published())
}

// An all-clear is for an incident that reporters have seen clear from end to end. Any other notice
// describes a current queue, and calls it new only if none of that queue is on the feed. **A merge
// joins only incidents that the queue is on now.**
pub spec fn Notice.is_true(
  self,
  carriageway: Carriageway,
  reports: [Report],
  feed: [Incident],
) -> Bool {
  if self is :all_clear(all_clear) {
    return any incident in feed {
      incident.id == all_clear.id and incident.details.is_on(carriageway) and every place: Int {
        if incident.details.covers(place) { is_clear(reports, place) }
      }
    }
  }

  any queue: Queue {
    queue.is_current(reports, published_on(feed, carriageway))
      and @details() == describe(carriageway, queue)
      and @joins_only_those_under(queue, feed)
      and if self is :new(_) {
        every incident in feed {
          not (incident.details.is_on(carriageway) and incident.overlaps(queue))
        }
      }
  }
}

spec fn Notice.joins_only_those_under(self, queue: Queue, feed: [Incident]) -> Bool {
  every incident in feed {
    if self is :merge(_) and @replaces(incident.id) { incident.overlaps(queue) }
  }
}

// A new incident's queue has never been where a listed one is. An update's or a split's belongs to
// the incident that it names.
spec fn Notice.has_true_origin(
  self,
  carriageway: Carriageway,
  trails: [Trail],
  feed: [Incident],
) -> Bool {
  match self {
    :new(new) => every incident in feed {
      not (incident.details.is_on(carriageway) and new.details.has_been_on(incident, trails))
    }
    :update(update) => any incident in feed {
      incident.id == update.id and update.details.belongs_to(incident, carriageway, trails, feed)
    }
    :split(split) => any parent in feed {
      parent.id == split.parent and split.details.belongs_to(parent, carriageway, trails, feed)
    }
    :merge(_) | :all_clear(_) => true
  }
}

// The queue is on this incident, or else that's the nearest on its trail, and the oldest in a tie.
spec fn Details.belongs_to(
  self,
  incident: Incident,
  carriageway: Carriageway,
  trails: [Trail],
  feed: [Incident],
) -> Bool {
  if @stretch().overlaps(incident.details.stretch()) { return true }
  @has_been_on(incident, trails) and every other in feed {
    if other.details.is_on(carriageway) and @has_been_on(other, trails) {
      (@stretch().distance_to(incident.details.stretch()), incident.id)
        <= (@stretch().distance_to(other.details.stretch()), other.id)
    }
  }
}

spec fn Details.has_been_on(self, incident: Incident, trails: [Trail]) -> Bool {
  any trail in trails {
    trail.stretch == @stretch() and trail.ground.overlaps(incident.details.stretch())
  }
}

// The notice describes this carriageway, and names only incidents that are on it.
pub spec fn Notice.keeps_to(self, carriageway: Carriageway, feed: [Incident]) -> Bool {
  if @details() is some(details) and not details.is_on(carriageway) { return false }
  match self {
    :new(_) => true
    :update(update) => is_listed(feed, update.id, carriageway)
    :merge(merge) => is_listed(feed, merge.id, carriageway)
      and every id in merge.absorbs { is_listed(feed, id, carriageway) }
    :split(split) => is_listed(feed, split.parent, carriageway)
    :all_clear(all_clear) => is_listed(feed, all_clear.id, carriageway)
  }
}

// No notice makes the listing malformed, which would stop every later `send`.
pub proof fn true_notice_is_well_formed(
  notice: Notice,
  carriageway: Carriageway,
  reports: [Report],
  feed: [Incident],
) {
  require feed.size <= Size.max_items(), reports.size <= Size.max_items()
  require every incident in feed { incident.details.is_consistent() }
  require notice.is_true(carriageway, reports, feed)
  claim if notice.details() is some(details) { details.is_consistent() }

  spec published = published_on(feed, carriageway)
  prove every queue: Queue {
    if queue.is_current(reports, published) { describe(carriageway, queue).is_consistent() }
  } by {
    queues.queue_has_delay_or_is_closed(queue, reports, published)
    rounding_keeps_consistency(carriageway, queue)
  }
}
