import random
import ./fake_feed { Board }
import ./notebook { decode }
import ./notes { Note }
import ./reports { Report }
import ./samples { Call, blocked, carriageway, cleared, closed, notebook_of, on_m6, opened }
import ./slow_model { Cell, model_strip, model_summaries }

fn planned(board: Board, notes: [Note]) -> List<Batch> {
  plan(notebook_of(notes), json.decode<List<Incident>>(board.incidents_json()))
}

fn due(board: Board, direction: Direction, known: [Report]) -> List<Notice> {
  planned(board, known.map(report => on_m6(direction, report))).flat_map(batch => batch.notices)
}

fn post(edit board: Board, notice: Notice) { board.apply(json.parse(json.encode(notice)).root()) }

fn post_all(edit board: Board, notices: [Notice]) {
  for notice in notices { post(edit board, notice) }
}

// Brings the board up to date with these reports, after which nothing more may be due.
fn post_due(edit board: Board, direction: Direction, known: [Report]) {
  post_all(edit board, due(board, direction, known))
  expect due(board, direction, known).is_empty()
}

// Publishes a notebook of the first reports, and returns the notices that one of the second then
// leads to. Any that the second leaves out have been lost.
fn changes_between(first: [Report], second: [Report]) -> List<Text> {
  var board = Board {}
  post_due(edit board, :north, first)
  published = board.log.size
  post_due(edit board, :north, second)
  board.log[published..].map(line => line.replace("M6 north ", ""))
}

// The same, for later reports that are added to the notebook.
fn changes(earlier: [Report], later: [Report]) -> List<Text> {
  changes_between(earlier, earlier + later)
}

test "a queue that grows, shrinks or eases is updated, and one that's the same isn't" {
  queue = [blocked(0, 2, 4, 20)]
  expect changes(queue, [blocked(1, 1, 2, 20)]) == ["update 1: J1-J4 20"]
  expect changes(queue, [cleared(1, 2, 3)]) == ["update 1: J3-J4 20"]
  expect changes(queue, [blocked(1, 2, 4, 5)]) == ["update 1: J2-J4 5"]
  expect changes(queue, [blocked(1, 2, 3, 20)]).is_empty()
}

test "a cause that is added, changed or dropped is sent, even if nothing else has changed" {
  earlier: Cause? = each(none, "crash", "flood")
  later: Cause? = each(none, "crash", "flood")
  sent = changes([blocked(0, 2, 4, 20, earlier)], [cleared(1, 2, 4), blocked(2, 2, 4, 20, later)])
  if later == earlier {
    expect sent.is_empty()
  } else {
    expect sent == ["update 1: J2-J4 20 {later else ""}".trim()]
  }
}

test "incidents that meet merge into the oldest" {
  apart = [blocked(0, 1, 2, 10), blocked(0, 4, 4, 30), blocked(0, 6, 7, 10)]
  expect changes(apart, [blocked(1, 2, 3, 15), blocked(0, 3, 6, 15)]) == ["merge 1+2+3: J1-J7 30"]
}

test "parts are split off before their parent shrinks, and aren't new" {
  expect changes([blocked(0, 1, 9, 20)], [cleared(1, 3, 4), cleared(1, 7, 7)])
    == ["split 2 from 1: J7-J9 20", "split 3 from 1: J4-J7 20", "update 1: J1-J3 20"]
}

test "a split names the incident that it came from" {
  expect changes([blocked(0, 1, 4, 20), blocked(0, 6, 9, 20)], [cleared(1, 2, 3), cleared(1, 7, 8)])
    == [
      "split 3 from 1: J8-J9 20",
      "update 1: J6-J7 20",
      "split 5 from 2: J3-J4 20",
      "update 2: J1-J2 20",
    ]
}

test "a part that passes to a neighbour is taken over before it's given up" {
  expect changes(
    [blocked(0, 1, 5, 20), blocked(0, 7, 9, 20)],
    [cleared(1, 2, 4), blocked(1, 5, 7, 20)],
  ) == ["update 1: J4-J9 20", "update 2: J1-J2 20"]
}

test "a queue that has moved is sent before the incident that it left can shrink off its trail" {
  expect changes([blocked(0, 5, 6, 20)], [blocked(1, 1, 9, 20), cleared(2, 3, 7)])
    == ["split 2 from 1: J7-J9 20", "update 1: J1-J3 20"]
  expect changes([blocked(0, 5, 9, 20)], [cleared(2, 3, 7), blocked(1, 1, 5, 20)])
    == ["split 2 from 1: J1-J3 20", "update 1: J7-J9 20"]
}

test "queues that meet and then move on belong to the nearer incident" {
  apart = [blocked(0, 5, 6, 20), blocked(0, 8, 9, 20)]
  expect changes(apart, [blocked(1, 2, 8, 20), cleared(2, 3, 9)])
    == ["update 2: J2-J3 20", "all_clear 1"]
  expect changes(apart, [blocked(1, 1, 12, 20), cleared(2, 2, 11)])
    == ["update 1: J11-J12 20", "update 2: J1-J2 20"]
}

test "a queue that's as near to two incidents belongs to the older" {
  sides = [blocked(0, 1, 2, 20), blocked(0, 8, 9, 20)]
  var board = Board {}
  post_due(edit board, :north, [sides[each(0, 1)]])
  post_due(edit board, :north, sides)

  later = sides[..] + [blocked(1, 2, 8, 20), cleared(2, 1, 4), cleared(2, 6, 9)]
  post_due(edit board, :north, later)
  expect board.log[2..] == ["update 1: M6 north J4-J6 20", "all_clear 2"]
}

test "a queue doesn't belong to a nearer incident that's off its trail" {
  apart = [blocked(0, 1, 2, 20), blocked(0, 8, 9, 20)]
  expect changes(apart, [blocked(1, 2, 7, 20), cleared(2, 1, 6), cleared(2, 8, 9)])
    == ["update 2: J6-J7 20", "all_clear 1"]
}

test "a blockage on ground that a published queue has left is an incident of its own" {
  shrunk: List<Report> = [blocked(0, 1, 9, 20), cleared(1, 2, 9)]
  crash = blocked(2, 5, 6, 10)
  expect changes(shrunk, [crash]) == ["new 2: J5-J6 10"]
  expect changes(shrunk + [crash], [cleared(3, 5, 6)]) == ["all_clear 1"]
}

test "a queue that has never met a listed incident is new, however far it has moved" {
  later = [blocked(1, 5, 7, 10), blocked(2, 1, 5, 10), cleared(3, 2, 9)]
  expect changes([blocked(0, 8, 9, 20)], later) == ["new 2: J1-J2 10", "all_clear 1"]
}

test "all-clears come last" {
  expect changes([blocked(0, 5, 6, 20)], [cleared(1, 5, 6), blocked(2, 1, 2, 10)])
    == ["new 2: J1-J2 10", "all_clear 1"]
}

test "an incident that the notebook doesn't know changes only where a note speaks" {
  var board = Board {}
  post_due(edit board, :north, [blocked(0, 2, 6, 20)])
  expect due(board, :north, [cleared(1, 8, 9)]).is_empty()
  expect due(board, :south, [cleared(1, 2, 6)]).is_empty()

  later = [cleared(1, 3, 4), blocked(1, 6, 7, 30)]
  post_due(edit board, :north, later)
  expect board.log[1..] == ["split 2 from 1: M6 north J4-J7 30", "update 1: M6 north J2-J3 20"]
}

test "an incident that no note speaks of keeps its delay and cause" {
  var board = Board {}
  post_due(edit board, :north, [blocked(0, 2, 6, 45, "flood")])
  post_due(edit board, :north, [cleared(1, 2, 3)])
  expect board.log[1..] == ["update 1: M6 north J3-J6 45 flood"]
}

test "the carriageway with the worst news goes first" {
  var board = Board {}
  post_due(edit board, :east, [blocked(0, 1, 2, 90)])
  notes = [
    on_m6(:east, cleared(1, 1, 2)),
    on_m6(:north, blocked(1, 1, 2, 10)),
    on_m6(:south, blocked(1, 1, 2, 40)),
    on_m6(:south, blocked(1, 4, 5, 5)),
  ]
  expect planned(board, notes).map(batch => batch.carriageway.direction) == [:south, :north, :east]
}

test "of carriageways with equally bad news, the first to have been seen goes first" {
  notes = [(Direction.south, 1), (:north, 1), (:west, 2), (:west, 0)].map(
    ((direction, minute)) => on_m6(direction, blocked(minute, 1, 2, 10))
  )
  in_any_order = each(copy notes, notes.reversed())
  expect planned(Board {}, in_any_order).map(batch => batch.carriageway.direction)
    == [:west, :north, :south]
}

test "with equally bad news, an older version's carriageways go first, in its order" {
  pages = [Direction.west, :north].map(
    direction => "[{json.encode(carriageway("M6", direction))},[{json.encode(blocked(5, 1, 2, 10))}]]"
  )
  var upgraded = decode("\{\"pages\":[{pages.join(",")}]\}")
  upgraded.add(on_m6(:south, blocked(0, 1, 2, 10)))
  expect plan(upgraded, []).map(batch => batch.carriageway.direction) == [:west, :north, :south]
}

test "a carriageway with a closure to announce goes before any delay" {
  var board = Board {}
  post_due(edit board, :west, [closed(0, 1, 2)])
  notes = [
    on_m6(:west, closed(0, 1, 2)),
    on_m6(:west, blocked(1, 4, 5, 10)),
    on_m6(:north, blocked(1, 1, 2, 999)),
    on_m6(:south, closed(1, 1, 2)),
    on_m6(:east, closed(1, 1, 2, 5)),
  ]
  expect planned(board, notes).map(batch => batch.carriageway.direction)
    == [:east, :south, :north, :west]
}

test "closing or opening part of an incident is an update" {
  expect changes([blocked(0, 1, 5, 20)], [closed(1, 2, 4)]) == ["update 1: J1-J5 closed J2-J4 20"]
  expect changes([blocked(0, 1, 5, 20)], [closed(1, 1, 5)]) == ["update 1: J1-J5 closed J1-J5"]
  expect changes([closed(0, 1, 5)], [opened(1, 3, 3, 5)])
    == ["update 1: J1-J5 closed J1-J3 closed J3-J5 5"]
  expect changes([closed(0, 1, 5)], [opened(1, 1, 5, 5)]) == ["update 1: J1-J5 5"]
}

test "a lost notebook can't open a road, but a reporter can" {
  lost = [closed(0, 2, 4, cause: "fire")]
  slow = blocked(2, 1, 5, 45, "onlookers")
  expect changes_between(lost, [cleared(1, 8, 9)]).is_empty()
  expect changes_between(lost, [slow]) == ["update 1: J1-J5 closed J2-J4 45 fire"]
  expect changes_between(lost, [cleared(1, 2, 3)]) == ["update 1: J3-J4 closed J3-J4 fire"]
  expect changes_between(lost, [each(opened(1, 2, 4, 5), cleared(1, 2, 4)), slow])
    == ["update 1: J1-J5 45 onlookers"]
}

test "a listed closure stands though an incident that overlaps it isn't closed" {
  var board = Board {}
  queue: List<Report> = [blocked(0, 1, 9, 20)]
  post_due(edit board, :north, queue)
  post(edit board, due(board, :north, queue + [cleared(1, 3, 7), closed(1, 8, 9)])[0])
  expect board.summaries("M6 north") == ["J1-J9 20", "J7-J9 closed J8-J9 20"]

  post_due(edit board, :north, [blocked(2, 1, 1, 20)])
  expect board.summaries("M6 north") == ["J1-J9 closed J8-J9 20"]
}

// Whether the feed shows this cell of the model's strip as blocked.
fn shows(board: Board, name: Str, cell: Int) -> Bool {
  board.postings.any((_, each) => each.carriageway == name and 2 * each.from <= cell <= 2 * each.to)
}

fn closes(board: Board, name: Str, cell: Int) -> Bool {
  board.postings.any((_, each) => each.carriageway == name and each.closes(cell))
}

// Some calls come in, and then the connection lasts for a number of notices, or for all of them.
data Round { is_north: Bool, calls: List<Call>, cut_after: samples.Few? }

test "however the connection is cut, the feed follows a simple model" (rounds: List<Round>) {
  var board = Board {}, calls = Map<Direction, List<Call>>()
  for round in rounds {
    direction: Direction = if round.is_north { :north } else { :south }
    name = "M6 {direction.name}"
    calls.get_or_insert(direction, []).extend(round.calls)
    known = calls[direction].map(call => call.report())
    strip = model_strip(calls[direction])

    notices = due(board, direction, known)
    for notice in notices.first_items(round.cut_after else notices.size) {
      before = board
      post(edit board, notice)
      for cell, truth in strip {
        if truth.is_closed and closes(before, name, cell) { expect closes(board, name, cell) }
        if not truth.is_blocked() or not shows(before, name, cell) { continue }

        // A blockage that the public knows of stays on the feed, and isn't announced again.
        expect shows(board, name, cell)
        if notice is :new(_) {
          announced = board.postings[board.log.size]
          expect not (2 * announced.from <= cell <= 2 * announced.to)
        }
      }
    }

    if round.cut_after is none {
      expect board.summaries(name) == model_summaries(calls[direction])
      expect due(board, direction, known).is_empty()
    }
  }
}

// Returns the blocked cells that are in one queue with any of these.
fn joined_to(cells: [Int], strip: [Cell]) -> List<Int> {
  List
    .filled_by(strip.size, cell => cell)
    .filter(
      cell => cells.any(
        other => strip[min(cell, other)..=max(cell, other)].all(between => between.is_blocked())
      )
    )
}

// Calls come roughly in time order and are close together, so that queues often grow and break up.
fn next_call(edit rng: random.Rng, step: Int) -> Call {
  Call {
    minute: max(step / 2 - rng.below(2), 0),
    from: rng.below(8),
    length: rng.below(4),
    sight: if rng.below(2) == 0 { :clear } else { :queue },
    severity: 0,
    lanes: samples.Lanes.all[rng.below(3)],
  }
}

test "wherever the gaps fall, no part of a queue that has been on the feed is new" (seed: u64) {
  var rng = random.new(seed), board = Board {}, calls = List<Call>(), announced = List<Int>()
  for step in 0..16 {
    calls.push(next_call(edit rng, step))
    strip = model_strip(calls)
    announced = joined_to(announced, strip)
    if rng.below(3) > 0 { continue }

    notices = due(board, :north, calls.map(call => call.report()))
    for notice in notices.first_items(1 + rng.below(3)) {
      post(edit board, notice)
      details = notice.details() else continue
      cells = List.filled_by(strip.size, cell => cell).filter(cell => {
        place = samples.junction(cell / 2).place() + cell % 2
        details.from.place() <= place <= details.to.place()
      })

      if notice is :new(_) { expect not cells.any(cell => announced.has(cell)) }
      announced = joined_to(announced + cells, strip)
    }
  }
}

test "notes that are up to a day late give the notices that they would in time order" (seed: u64) {
  var rng = random.new(seed), board = Board {}, notes = List<Note>()
  directions = each(1, 3)
  for report in samples.late_arrivals(edit rng) {
    notes.push(on_m6(Direction.all[rng.below(directions)], report))
    if rng.below(5) > 0 { continue }

    var in_order = copy notes
    rng.shuffle(edit in_order)
    in_order.sort_by(note => (note.report.at, note.report.condition is :clear))
    batches = planned(board, notes)
    expect batches == planned(board, in_order)
    post_all(edit board, batches.flat_map(batch => batch.notices))
  }
}

test "with a new notebook, the feed keeps what no note speaks of" (
  lost: List<Call>,
  calls: List<Call>,
  cut_after: samples.Few,
) {
  var board = Board {}
  post_due(edit board, :north, lost.map(call => call.report()))
  inherited = board

  known = calls.map(call => call.report())
  post_all(edit board, due(board, :north, known).first_items(cut_after))
  post_due(edit board, :north, known)

  // These cells are the gaps, since a clear junction is shown if a queue reaches up to it.
  strip = model_strip(calls)
  for cell in 1..strip.size by 2 {
    is_reported = calls.any(call => call.covers(cell))
    expected = if is_reported {
      strip[cell].is_blocked()
    } else {
      shows(inherited, "M6 north", cell)
    }

    expect shows(board, "M6 north", cell) == expected

    if calls.all(call => call.is_plain() or not call.covers(cell)) {
      expect closes(board, "M6 north", cell) == closes(inherited, "M6 north", cell)
    } else {
      expect closes(board, "M6 north", cell) == strip[cell].is_closed
    }
  }
}
