// The script that a presenter reads on air.
import ./notebook { Notebook }
import ./queues { Queue }
import ./reports { is_blocked, is_closed, is_delay_noted_since }
import ./roads { Carriageway, Stretch }
import ./runs { is_in_a_run }

pub type ItemLimit = Int where it >= 1

data Item { carriageway: Carriageway, queue: Queue }

fn Item.delay(self) -> Int { @queue.blockage.delay() }

fn Item.has_closure(self) -> Bool { not @queue.closed.is_empty() }

pub fn write(notebook: Notebook, limit: ItemLimit) -> List<Text> {
  // **Closures come first, and then the worst delays.** After its opening line, the script reads
  // out the top of a ranking of all the notebook's queues.
  claim any ranking: List<Item>, count: Size {
    is_ranking(ranking, notebook)
      and is_number_to_read(count, ranking, limit)
      and result.size == 1 + min(ranking.size, count + 1)
      and every i in 0..count { result[1 + i] == ranking[i].sentence() }
  }

  // **Every closure is read,** whatever the limit.
  claim every carriageway: Carriageway, place: Int {
    if is_closed(notebook.page(carriageway), place) {
      any item: Item {
        item.carriageway == carriageway
          and is_in_a_run(item.queue.closed, place)
          and result.has(item.sentence())
      }
    }
  }

  ranking = rank(notebook)
  if ranking.is_empty() { return ["On the roads, no delays are being reported."] }
  lines_for(ranking, number_to_read(ranking, limit))
}

pub fn write_recent(notebook: Notebook, limit: ItemLimit, since: Moment) -> List<Text> {
  // The script is ranked and cut as usual, from what remains.
  claim any ranking: List<Item>, count: Size {
    is_ranking(ranking, notebook.recent(since))
      and is_number_to_read(count, ranking, limit)
      and result.size == 1 + min(ranking.size, count + 1)
      and every i in 0..count { result[1 + i] == ranking[i].sentence() }
  }

  // **No delay that was noted before `since` is read out.** This covers all but the opening line
  // and the one that counts the rest.
  claim any ranking: List<Item>, count: Size {
    is_number_to_read(count, ranking, limit)
      and result.size == 1 + min(ranking.size, count + 1)
      and every i in 0..count {
        result[1 + i] == ranking[i].sentence() and ranking[i].has_no_stale_delay(notebook, since)
      }
  }

  // **Every closure is read,** however old it is.
  claim every carriageway: Carriageway, place: Int {
    if is_closed(notebook.page(carriageway), place) {
      any item: Item {
        item.carriageway == carriageway
          and is_in_a_run(item.queue.closed, place)
          and result.has(item.sentence())
      }
    }
  }

  remaining = notebook.recent(since)
  prove every item: Item {
    if item.queue.is_current(remaining.page(item.carriageway), []) {
      item.has_no_stale_delay(notebook, since)
    }
  } by {
    queues.delay_is_a_places(item.queue, remaining.page(item.carriageway))
  }

  ranking = rank(remaining)
  if ranking.is_empty() {
    return ["On the roads, we have no recent reports of delays."]
  }

  lines_for(ranking, number_to_read(ranking, limit))
}

fn rank(notebook: Notebook) -> List<Item> {
  claim is_ranking(result, notebook)

  worst_first(all_items(notebook))
}

// Every closure is read, and other delays fill any places left.
fn number_to_read(ranking: [Item], limit: ItemLimit) -> Size {
  claim if is_worst_first(ranking) { is_number_to_read(result, ranking, limit) }

  closures = ranking.find_where(item => not item.has_closure()) else ranking.size
  min(max(limit, closures), ranking.size)
}

// Reads out the first `count` items, and counts the rest.
fn lines_for(ranking: [Item], count: Size) -> List<Text> {
  require count <= ranking.size
  claim result.size == 1 + min(ranking.size, count + 1)
  claim every i in 0..count { result[1 + i] == ranking[i].sentence() }

  var lines: List<Text> = ["Here's the latest on the roads."]
  for item in ranking[..count] { lines.push(item.sentence()) }
  if ranking.size > count {
    others = (ranking.size - count).with_noun("other delay", "other delays")
    lines.push("Elsewhere, we're following {others}.")
  }

  lines
}

spec fn Item.has_no_stale_delay(self, notebook: Notebook, since: Moment) -> Bool {
  minutes = @queue.blockage.delay_minutes else return true
  any place in @queue.run.first..=@queue.run.last {
    is_delay_noted_since(notebook.page(@carriageway), place, minutes, since)
  }
}

// An item is read just if it has a closure or is within the limit.
spec fn is_number_to_read(count: Int, ranking: [Item], limit: Int) -> Bool {
  count <= ranking.size
    and every i in 0..ranking.size { (i < count) == (i < limit or ranking[i].has_closure()) }
}

// The items are the notebook's queues, each once, and none comes after a milder one.
spec fn is_ranking(items: [Item], notebook: Notebook) -> Bool {
  are_all_queues(items, notebook) and is_worst_first(items)
}

spec fn is_worst_first(items: [Item]) -> Bool {
  every j in 0..items.size {
    every i in 0..j { items[i].is_as_bad_as(items[j]) }
  }
}

spec fn Item.is_as_bad_as(self, other: Item) -> Bool {
  if @has_closure() == other.has_closure() { @delay() >= other.delay() } else { @has_closure() }
}

spec fn are_all_queues(items: [Item], notebook: Notebook) -> Bool {
  are_distinct_queues(items, notebook)
    and every carriageway: Carriageway { has_every_blockage(items, notebook, carriageway) }
}

spec fn are_distinct_queues(items: [Item], notebook: Notebook) -> Bool {
  every item in items { item.queue.is_current(notebook.page(item.carriageway), []) }
    and every j in 0..items.size {
      every i in 0..j { items[i] != items[j] }
    }
}

spec fn has_every_blockage(items: [Item], notebook: Notebook, carriageway: Carriageway) -> Bool {
  every place: Int {
    if is_blocked(notebook.page(carriageway), place) {
      any item in items {
        item.carriageway == carriageway and item.queue.run.covers(place)
      }
    }
  }
}

// These are in order of road, direction and junction, which settles ties.
fn all_items(notebook: Notebook) -> List<Item> {
  claim are_all_queues(result, notebook)

  carriageways =
    notebook.carriageways().sorted_by(carriageway => (carriageway.road, Int(carriageway.direction)))

  var items = List<Item>()
  for index, carriageway in carriageways {
    invariant every item in items { carriageways[..index].has(item.carriageway) }
    invariant are_distinct_queues(items, notebook)
    invariant every done in carriageways[..index] { has_every_blockage(items, notebook, done) }

    items.append(queues.find(notebook.page(carriageway)).map(queue => Item { carriageway, queue }))
  }

  items
}

fn worst_first(items: [Item]) -> List<Item> {
  claim is_permutation(result, items)
  claim every i in 1..result.size { result[i - 1].is_as_bad_as(result[i]) }

  items.sorted_by(item => (not item.has_closure(), -item.delay()))
}

fn location(stretch: Stretch) -> Text {
  if stretch.from == stretch.to {
    "at junction {stretch.from.label()}"
  } else {
    "between junctions {stretch.from.label()} and {stretch.to.label()}"
  }
}

fn Item.sentence(self) -> Text {
  var sentence = "{@carriageway}"
  if @has_closure() {
    sentence.add(", closed {@queue.closed_stretches().map(location).join(" and ")}")
  }

  if @queue.blockage.delay_minutes is some(minutes) {
    sentence.add(if @has_closure() { ", with " } else { ", " })
    sentence.add(
      "delays of {minutes.with_noun("minute", "minutes")} {location(@queue.run.stretch())}"
    )
  }

  if @queue.blockage.cause is some(cause) { sentence.add(": {cause}") }
  if sentence.bytes.last() is not some('.' | '!' | '?') { sentence.add(".") }
  sentence
}
