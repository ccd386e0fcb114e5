// The feed as README.md describes it. It reads the JSON that's sent, and shares no code with the
// program.
import json

pub data Posting {
  carriageway: Text,
  from: Int,
  to: Int,
  delay: Int,
  cause: Text?,
  details_json: Text,
}

fn posting_in(notice: json.Node) -> Posting {
  details = notice.at("details")
  Posting {
    carriageway: "{details.at("road").text()} {details.at("direction").text()}",
    from: junction_number(details.at("from").text()),
    to: junction_number(details.at("to").text()),
    delay: details.at("delay_minutes").int(),
    cause: details.get("cause").map(cause => cause.text()),
    details_json: details.json(),
  }
}

fn junction_number(text: Str) -> Int { text[1..].to_int() else panic("tests use plain numbers") }

pub fn Posting.summary(self) -> Text {
  junctions = if @from == @to { "J{@from}" } else { "J{@from}-J{@to}" }
  if @cause is some(cause) { "{junctions} {@delay} {cause}" } else { "{junctions} {@delay}" }
}

// `log` has a line for each notice. An incident's id is the number of the notice that began it.
pub data Board { postings: Map<Int, Posting> = Map(), log: List<Text> = [] }

pub fn Board.incidents_json(self) -> Text {
  items = @postings.map((id, posting) => "\{\"id\":{id},\"details\":{posting.details_json}\}")
  "[{items.join(",")}]"
}

pub fn Board.summaries(self, carriageway: Str) -> List<Text> {
  @postings.values()
    .filter(posting => posting.carriageway == carriageway)
    .sorted_by(posting => (posting.from, posting.to))
    .map(posting => posting.summary())
}

pub fn Board.apply(edit self, notice: json.Node) {
  kind = notice.at("type").text()
  id = if kind is "new" | "split" { @log.size + 1 } else { notice.at("id").int() }
  if kind == "all_clear" {
    expect @postings.swap_remove(id) is not none
    @log.push("all_clear {id}")
    return
  }

  // Every incident that a notice names is live, and on the same road in the same direction.
  posting = posting_in(notice)
  var heading = "{kind} {id}"
  if kind is "update" | "merge" { expect @postings.get(id)?.carriageway == posting.carriageway }
  if kind == "split" {
    parent = notice.at("parent").int()
    expect @postings.get(parent)?.carriageway == posting.carriageway
    heading.add(" from {parent}")
  }

  if kind == "merge" {
    for absorbed in notice.at("absorbs").items() {
      expect @postings.swap_remove(absorbed.int())?.carriageway == posting.carriageway
      heading.add("+{absorbed.int()}")
    }
  }

  @log.push("{heading}: {posting.carriageway} {posting.summary()}")
  @postings[id] = posting
}
