// The feed as README.md describes it. It reads the JSON that's sent, and shares no code with the
// program.
import json

pub data Posting {
  carriageway: Text,
  from: Int,
  to: Int,
  closed: List<(Int, Int)>,
  delay: Int?,
  cause: Text?,
  details_json: Text,
}

fn posting_in(notice: json.Node) -> Posting {
  details = notice.at("details")
  var closed = List<(Int, Int)>()
  if details.get("closed") is some(parts) {
    for part in parts.items() {
      closed.push((junction_number(part.at("from").text()), junction_number(part.at("to").text())))
    }

    expect not closed.is_empty()
  }

  Posting {
    carriageway: "{details.at("road").text()} {details.at("direction").text()}",
    from: junction_number(details.at("from").text()),
    to: junction_number(details.at("to").text()),
    closed,
    delay: details.get("delay_minutes").map(minutes => minutes.int(min: 1)),
    cause: details.get("cause").map(cause => cause.text()),
    details_json: details.json(),
  }
}

fn junction_number(text: Str) -> Int { text[1..].to_int() else panic("tests use plain numbers") }

// There's a cell for each junction and each gap.
pub fn Posting.closes(self, cell: Int) -> Bool {
  @closed.any(((from, to)) => 2 * from <= cell <= 2 * to)
}

fn junctions(from: Int, to: Int) -> Text {
  if from == to { "J{from}" } else { "J{from}-J{to}" }
}

pub fn Posting.summary(self) -> Text {
  var line = junctions(@from, @to)
  for (from, to) in @closed { line.add(" closed {junctions(from, to)}") }
  if @delay is some(minutes) { line.add(" {minutes}") }
  if @cause is some(cause) { line.add(" {cause}") }
  line
}

// `log` has a line for each notice. An incident's id is the number of the notice that began it.
pub data Board { postings: Map<Int, Posting> = Map(), log: List<Text> = [] }

pub fn Board.incidents_json(self) -> Text {
  items = @postings.map((id, posting) => "\{\"id\":{id},\"details\":{posting.details_json}\}")
  "[{items.join(",")}]"
}

pub fn Board.summaries(self, carriageway: Str) -> List<Text> {
  @postings.values()
    .filter(posting => posting.carriageway == carriageway)
    .sorted_by(posting => (posting.from, posting.to))
    .map(posting => posting.summary())
}

pub fn Board.apply(edit self, notice: json.Node) {
  kind = notice.at("type").text()
  id = if kind is "new" | "split" { @log.size + 1 } else { notice.at("id").int() }
  if kind == "all_clear" {
    expect @postings.swap_remove(id) is not none
    @log.push("all_clear {id}")
    return
  }

  // Nothing is published that would make the listing malformed.
  posting = posting_in(notice)
  expect posting.closed.all(((from, to)) => posting.from <= from <= to <= posting.to)
  for cell in 2 * posting.from..=2 * posting.to {
    expect posting.delay is not none or posting.closes(cell)
  }

  // Every incident that a notice names is live, and on the same road in the same direction.
  var heading = "{kind} {id}"
  if kind is "update" | "merge" { expect @postings.get(id)?.carriageway == posting.carriageway }
  if kind == "split" {
    parent = notice.at("parent").int()
    expect @postings.get(parent)?.carriageway == posting.carriageway
    heading.add(" from {parent}")
  }

  if kind == "merge" {
    for absorbed in notice.at("absorbs").items() {
      expect @postings.swap_remove(absorbed.int())?.carriageway == posting.carriageway
      heading.add("+{absorbed.int()}")
    }
  }

  @log.push("{heading}: {posting.carriageway} {posting.summary()}")
  @postings[id] = posting
}
