// Short ways to write test data, and types whose generated values often overlap and tie.
import random
import ./notebook { Notebook }
import ./notes { Note }
import ./reports { Blockage, Cause, Minutes, Report, Slowdown, record }
import ./roads { Carriageway, Direction, Junction, Road, Stretch }

pub fn carriageway(road: Str, direction: Direction) -> Carriageway {
  Carriageway { road: Road.read(road) else panic("that's a road"), direction }
}

pub fn junction(number: Int) -> Junction {
  Junction.read("J{number}") else panic("that's a junction")
}

pub fn stretch(from: Int, to: Int) -> Stretch { Stretch.between(junction(from), junction(to)) }

pub fn at_minute(minute: Int) -> Moment { Moment.epoch() + 1m * minute }

pub fn blocked(minute: Int, from: Int, to: Int, delay: Minutes, cause: Cause? = none) -> Report {
  Report {
    at: at_minute(minute),
    stretch: stretch(from, to),
    condition: :blocked(Slowdown { delay_minutes: delay, cause }),
  }
}

pub fn cleared(minute: Int, from: Int, to: Int) -> Report {
  Report { at: at_minute(minute), stretch: stretch(from, to), condition: :clear }
}

pub fn closed(
  minute: Int,
  from: Int,
  to: Int,
  delay: Minutes? = none,
  cause: Cause? = none,
) -> Report {
  Report {
    ..cleared(minute, from, to),
    condition: :closed(Blockage { delay_minutes: delay, cause }),
  }
}

pub fn opened(minute: Int, from: Int, to: Int, delay: Minutes, cause: Cause? = none) -> Report {
  Report { ..cleared(minute, from, to), condition: :open(Slowdown { delay_minutes: delay, cause }) }
}

pub fn on_m6(direction: Direction, report: Report) -> Note {
  Note { carriageway: carriageway("M6", direction), report }
}

pub fn recorded(arrivals: [Report]) -> List<Report> {
  var reports = List<Report>()
  for report in arrivals { record(edit reports, report) }
  reports
}

pub fn notebook_of(notes: [Note]) -> Notebook {
  var notebook = Notebook.new()
  for note in notes { notebook.add(note) }
  notebook
}

pub type Few = Int where 0 <= it <= 3
pub type Several = Int where 0 <= it <= 7
pub type Sight = clear | queue | crash | flood
pub type Lanes = unstated | closed | open

// A report on junctions 0 to 10. A clear's `lanes` are ignored.
pub data Call {
  minute: Several,
  from: Several,
  length: Few,
  sight: Sight,
  severity: Few,
  lanes: Lanes,
}

// It's 0 if the call gives none.
pub fn Call.delay(self) -> Int {
  if @sight is :clear { return 0 }
  if @lanes is :closed { 10 * @severity } else { 10 * (@severity + 1) }
}

pub fn Call.is_plain(self) -> Bool { @sight is not :clear and @lanes is :unstated }

pub fn Call.covers(self, cell: Int) -> Bool { 2 * @from <= cell <= 2 * (@from + @length) }

pub fn Call.report(self) -> Report {
  to = @from + @length
  cause: Cause? = match @sight {
    :clear => return cleared(@minute, @from, to)
    :queue => none
    :crash => "crash"
    :flood => "flood"
  }

  match @lanes {
    :unstated => blocked(@minute, @from, to, @delay(), cause)
    :closed => closed(@minute, @from, to, Minutes.of(@delay()), cause)
    :open => opened(@minute, @from, to, @delay(), cause)
  }
}

// Some days' reports, as they arrive. They often tie, and each is up to 24 hours late.
pub fn late_arrivals(edit rng: random.Rng) -> List<Report> {
  var arrivals = List<Report>(), hour = 24
  for _ in 0..30 {
    hour += 6 * rng.below(2)
    minute = 60 * (hour - 6 * rng.below(5))
    from = rng.below(8)
    to = from + rng.below(4)
    arrivals.push(match rng.below(6) {
      0 => blocked(minute, from, to, 20)
      1 => closed(minute, from, to, cause: "fire")
      2 => opened(minute, from, to, 20)
      else => cleared(minute, from, to)
    })
  }

  arrivals
}

// Each junction that a Call can name, and the road on either side of it.
pub fn places() -> List<Int> {
  var found = List<Int>()
  for number in 0..=10 {
    for step in -1..=1 { found.push(junction(number).place() + step) }
  }

  found
}
