// The feed's incidents and notices, as they're written in its JSON.
part of notices

// The feed gives these out, in rising order.
pub type IncidentId = Int

// All that the public is told of a queue.
pub data Details {
  road: Road,
  direction: Direction,
  from: Junction,
  to: Junction,
  delay_minutes: Minutes?,
  cause: Cause?,
  closed: List<Stretch> = [],
} where from.rank <= to.rank, "must begin at its lower junction"

fn Details.stretch(self) -> Stretch { Stretch { from: @from, to: @to } }

// Its closed parts are all inside it, and cover it if it has no delay.
spec fn Details.is_consistent(self) -> Bool {
  every part in @closed { @stretch().contains(part) }
    and (@delay_minutes is not none or every place: Int {
      if @covers(place) { @closes(place) }
    })
}

pub fn Details.is_well_formed(self) -> Bool {
  claim result == @is_consistent()

  @closed.all(part => @stretch().contains(part))
    and (@delay_minutes is not none or @stretch().is_covered_by(@closed))
}

pub data Incident { id: IncidentId, details: Details }

fn Incident.is_on(self, carriageway: Carriageway) -> Bool {
  @details.road == carriageway.road and @details.direction == carriageway.direction
}

pub spec fn has_distinct_ids(feed: [Incident]) -> Bool {
  every j in 0..feed.size {
    every i in 0..j { feed[i].id != feed[j].id }
  }
}

pub type Notice = new(New) | update(Update) | merge(Merge) | split(Split) | all_clear(AllClear)

pub data New { details: Details }
pub data Update { id: IncidentId, details: Details }
pub data Merge { id: IncidentId, absorbs: List<IncidentId>, details: Details }
pub data Split { parent: IncidentId, details: Details }
pub data AllClear { id: IncidentId }

fn Notice.details(self) -> Details? {
  match self {
    :new(new) => new.details
    :update(update) => update.details
    :merge(merge) => merge.details
    :split(split) => split.details
    :all_clear(_) => none
  }
}

pub Details is Json { omits_defaults = true }
pub Incident is Json
pub Notice is Json { tag = :member("type") }
