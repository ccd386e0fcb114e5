// Unbroken runs of places. A queue lies along one, and so does each of its closed parts.
import ./roads { Place, Stretch }

// Unlike a stretch, a run may begin or end between two junctions.
pub data Run { first: Place, last: Place } where first <= last

pub fn Run.covers(self, place: Int) -> Bool { @first <= place <= @last }

pub fn Run.overlaps(self, stretch: Stretch) -> Bool {
  stretch.from.place() <= @last and @first <= stretch.to.place()
}

// Rounds it out to the nearest junctions.
pub fn Run.stretch(self) -> Stretch { Stretch.around(@first, @last) }

pub spec fn is_in_a_run(runs: [Run], place: Int) -> Bool {
  any run in runs { run.covers(place) }
}

// They're in order along the road, with a gap between any two.
pub spec fn are_apart(runs: [Run]) -> Bool {
  every j in 0..runs.size {
    every i in 0..j { runs[i].last + 1 < runs[j].first }
  }
}
