// Short ways to write test data, and types whose generated values often overlap and tie.
import ./reports { Blockage, Cause, Minutes, Report }
import ./roads { Junction, Stretch }

pub fn junction(number: Int) -> Junction {
  Junction.read("J{number}") else panic("that's a junction")
}

pub fn stretch(from: Int, to: Int) -> Stretch { Stretch.between(junction(from), junction(to)) }

pub fn blocked(minute: Int, from: Int, to: Int, delay: Minutes, cause: Cause? = none) -> Report {
  Report {
    at: Moment.epoch() + 1m * minute,
    stretch: stretch(from, to),
    condition: :blocked(Blockage { delay_minutes: delay, cause }),
  }
}

pub fn cleared(minute: Int, from: Int, to: Int) -> Report {
  Report { at: Moment.epoch() + 1m * minute, stretch: stretch(from, to), condition: :clear }
}

pub type Few = Int where 0 <= it <= 3
pub type Several = Int where 0 <= it <= 7
pub type Sight = clear | queue | crash | flood

// A report on junctions 0 to 10.
pub data Call { minute: Several, from: Several, length: Few, sight: Sight, severity: Few }

pub fn Call.report(self) -> Report {
  to = @from + @length
  delay = 10 * (@severity + 1)
  match @sight {
    :clear => cleared(@minute, @from, to)
    :queue => blocked(@minute, @from, to, delay)
    :crash => blocked(@minute, @from, to, delay, "crash")
    :flood => blocked(@minute, @from, to, delay, "flood")
  }
}

// Each junction that a Call can name, and the road on either side of it.
pub fn places() -> List<Int> {
  var found = List<Int>()
  for number in 0..=10 {
    for step in -1..=1 { found.push(junction(number).place() + step) }
  }

  found
}
