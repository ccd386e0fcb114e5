// The script that a presenter reads on air.
import ./notebook { Notebook }
import ./queues { Queue }
import ./reports { is_blocked }
import ./roads { Carriageway }

pub type ItemLimit = Int where it >= 1

data Item { carriageway: Carriageway, queue: Queue }

fn Item.delay(self) -> Int { @queue.blockage.delay() }

pub fn write(notebook: Notebook, limit: ItemLimit) -> List<Text> {
  // **The worst delays come first.** After its opening line, the script reads out the top of a
  // ranking of all the notebook's queues.
  claim any ranking: List<Item> {
    is_ranking(ranking, notebook)
      and result.size == 1 + min(ranking.size, limit + 1)
      and every i in 0..min(ranking.size, limit) { result[1 + i] == ranking[i].sentence() }
  }

  items = worst_first(all_items(notebook))
  if items.is_empty() { return ["On the roads, no delays are being reported."] }

  var lines: List<Text> = ["Here's the latest on the roads."]
  for item in items.first_items(limit) { lines.push(item.sentence()) }
  if items.size > limit {
    others = (items.size - limit).with_noun("other delay", "other delays")
    lines.push("Elsewhere, we're following {others}.")
  }

  lines
}

// The items are the notebook's queues, each once, and no delay comes after a shorter one.
spec fn is_ranking(items: [Item], notebook: Notebook) -> Bool {
  are_all_queues(items, notebook) and every j in 0..items.size {
    every i in 0..j { items[i].delay() >= items[j].delay() }
  }
}

spec fn are_all_queues(items: [Item], notebook: Notebook) -> Bool {
  are_distinct_queues(items, notebook)
    and every carriageway: Carriageway { has_every_blockage(items, notebook, carriageway) }
}

spec fn are_distinct_queues(items: [Item], notebook: Notebook) -> Bool {
  every item in items { item.queue.is_current(notebook.page(item.carriageway), []) }
    and every j in 0..items.size {
      every i in 0..j { items[i] != items[j] }
    }
}

spec fn has_every_blockage(items: [Item], notebook: Notebook, carriageway: Carriageway) -> Bool {
  every place: Int {
    if is_blocked(notebook.page(carriageway), place) {
      any item in items { item.carriageway == carriageway and item.queue.covers(place) }
    }
  }
}

// These are in order of road, direction and junction, which settles ties.
fn all_items(notebook: Notebook) -> List<Item> {
  claim are_all_queues(result, notebook)

  carriageways =
    notebook.carriageways().sorted_by(carriageway => (carriageway.road, Int(carriageway.direction)))

  var items = List<Item>()
  for index, carriageway in carriageways {
    invariant every item in items { carriageways[..index].has(item.carriageway) }
    invariant are_distinct_queues(items, notebook)
    invariant every done in carriageways[..index] { has_every_blockage(items, notebook, done) }

    items.append(queues.find(notebook.page(carriageway)).map(queue => Item { carriageway, queue }))
  }

  items
}

fn worst_first(items: [Item]) -> List<Item> {
  claim is_permutation(result, items)
  claim every i in 1..result.size { result[i - 1].delay() >= result[i].delay() }

  items.sorted_by(item => -item.delay())
}

fn Item.sentence(self) -> Text {
  stretch = @queue.stretch()
  location = if stretch.from == stretch.to {
    "at junction {stretch.from.label()}"
  } else {
    "between junctions {stretch.from.label()} and {stretch.to.label()}"
  }

  length = @delay().with_noun("minute", "minutes")
  var sentence = "{@carriageway}, delays of {length} {location}"
  if @queue.blockage.cause is some(cause) { sentence.add(": {cause}") }
  if sentence.bytes.last() is not some('.' | '!' | '?') { sentence.add(".") }
  sentence
}
