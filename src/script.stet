// The script that a presenter reads on air.
import ./notebook { Notebook }
import ./queues { Queue }
import ./roads { Carriageway }

pub type ItemLimit = Int where it >= 1

data Item { carriageway: Carriageway, queue: Queue }

fn Item.delay(self) -> Int { @queue.blockage.delay_minutes }

pub fn write(notebook: Notebook, limit: ItemLimit) -> List<Text> {
  items = worst_first(all_items(notebook))
  if items.is_empty() { return ["On the roads, no delays are being reported."] }

  var lines: List<Text> = ["Here's the latest on the roads."]
  for item in items.first_items(limit) { lines.push(item.sentence()) }
  if items.size > limit {
    others = (items.size - limit).with_noun("other delay", "other delays")
    lines.push("Elsewhere, we're following {others}.")
  }

  lines
}

// These are in order of road, direction and junction, which settles ties.
fn all_items(notebook: Notebook) -> List<Item> {
  notebook.carriageways()
    .sorted_by(carriageway => (carriageway.road, Int(carriageway.direction)))
    .flat_map(carriageway => queues.find(notebook.page(carriageway))
      .map(queue => Item { carriageway, queue }))
}

fn worst_first(items: [Item]) -> List<Item> {
  claim is_permutation(result, items)
  claim every i in 1..result.size { result[i - 1].delay() >= result[i].delay() }

  items.sorted_by(item => -item.delay())
}

fn Item.sentence(self) -> Text {
  stretch = @queue.stretch()
  location = if stretch.from == stretch.to {
    "at junction {stretch.from.label()}"
  } else {
    "between junctions {stretch.from.label()} and {stretch.to.label()}"
  }

  length = @delay().with_noun("minute", "minutes")
  var sentence = "{@carriageway}, delays of {length} {location}"
  if @queue.blockage.cause is some(cause) { sentence.add(": {cause}") }
  if sentence.bytes.last() is not some('.' | '!' | '?') { sentence.add(".") }
  sentence
}
