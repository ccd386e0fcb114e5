# bulletin

Turns traffic reporters' overlapping road notes into one set of incidents on a public HTTP feed, and prints a script for the next broadcast. Queues are extended, merged when they meet, and split when they partly clear. A closure stands until a reporter sees the road open or clear.

## Try it

`stet build` writes the program to tmp/main. This uses the demo feed, which stops after ten minutes.

```sh
bulletin() { tmp/main "$@"; }
python3 test/demo_feed.py 8080 &
export FEED_URL=http://127.0.0.1:8080 FEED_TOKEN=demo

bulletin note M6 north J15-J16 20min overturned lorry
bulletin note M6 north J12-J15 35min
bulletin send
# M6 northbound: new incident at J12-J16, 35 min, overturned lorry

bulletin note M6 north J13-J15 clear
bulletin send
# M6 northbound: split from #1 at J15-J16, 20 min, overturned lorry
# M6 northbound: #1 is now J12-J13, 35 min

bulletin script
# Here's the latest on the roads.
# M6 northbound, delays of 35 minutes between junctions 12 and 13.
# M6 northbound, delays of 20 minutes between junctions 15 and 16: overturned lorry.
```

## Commands

| Command | What it does |
|-|-|
| `note WORDS...` | Records one note. Without a time, it's taken as now. |
| `add FILE` | Records a file of notes, or standard input for `-`. Each needs its date and time. Blank lines and those that begin with `#` are skipped. One bad line refuses them all. |
| `send [--every 30s]` | Brings the feed at `FEED_URL` up to date. With `--every` it keeps running, and catches up when the connection returns. |
| `script [--since TIME] [--top 5]` | Prints the script: every closure, even beyond `--top`, and then other delays in any places left, the worst first. With `--since`, it leaves out stale reports. |

Only `send` needs a connection. Notes are kept in the folder `BULLETIN_DATA`, or ./data. Every desk that sends to a feed must use the same folder, or they'll undo each other's notices. Older versions refuse a notebook that this one has saved, so upgrade the desks together.

If a link on the way to the notebook leads nowhere, every command says so and does nothing. So do `script` and `send` if `BULLETIN_DATA` names a folder that isn't there, though `note` and `add` create it. `send --every` reports it and keeps trying. A folder with no notebook yet counts as empty, as does having no ./data and no setting.

The exit code is 1 for a bad note, 2 for a bad command line, setting, input file or list of roads, 3 if the notebook can't be reached, read or saved, and 4 if the feed may be out of date. Output that can't be written stops it with 101, or 141 for a closed pipe. It's always safe to run `send` again.

## Notes

    TIME  ROAD DIRECTION JUNCTIONS DELAY [CAUSE]
    08:15 M6   north     J14-J16   25min overturned lorry
    08:20 M6   north     J15-J16   closed lorry fire
    08:30 M6   north     J15-J16   open 10min
    08:40 M6   nb        J15A      clear

- **Time** is when the road was seen, in the station's zone (`TZ`): `08:15` within the last 12 hours, or `2027-03-01T08:15`, or RFC 3339. In a file, the date is required, since the file may arrive on a later day.
- **Direction** is north, south, east, west (or northbound, nb and so on), clockwise (cw) or anticlockwise (acw).
- **`closed [DELAY] [CAUSE]` means that every lane is shut.** For anything less, give a delay and a cause, as in `20min one lane closed`. Even `20min closed` is only a delay.
- **A number straight after `closed` has to be a delay.** So `closed 20mins`, `closed 20 min` and `closed 2 lorries` are bad notes. Write `closed two lorries`, or `closed 20min 2 lorries`.
- **`open DELAY [CAUSE]`** means reopened, but still slow. With no delay, write `clear`. Both `closed` and `open` count as blockages.
- **A blockage's cause and road's name** may each have up to 200 Unicode code points, as they'd be shown.

The newest note wins at each place, and a clear wins a tie. But a plain delay never lifts a closure. That takes an `open` or a `clear` that's at least as new. Closures and queues that meet are one incident, which takes a closure's cause ahead of any other.

If a clear leaves any of its stretch blocked, a blockage leaves any clear, `closed` leaves any not closed, or `open` leaves any closed, `note` still records it and exits with 0, but warns on standard error. `add` never does.

    bulletin: overruled by another note: M6 northbound is still blocked within J4-J7
    bulletin: overruled by another note: M6 northbound is still open, not closed, within J15

## Leaving out stale reports

Callers seldom ring back to say that a queue has gone. `script --since 06:00` passes over notes of what was seen before 06:00, and makes the script from the rest. So an incident may shrink, break into several, lose its cause or go. The time is written as for `note`, and one that `note` would refuse exits with 2. The notebook and the feed aren't changed.

**A closure is still read until it's lifted, however old it is.** Its old delay is left out. Its cause is kept, even if a later `closed` gives none, unless that cause has the word min, mins, minute or minutes. That one is passed over, for the cause of an earlier closure that still stands. An old delay that was typed into the cause some other way, as in `closed for 2 hours`, or in a `closed 90m` that an older version took, is still read out.

## The list of roads

**Without a list, any words before the direction are a road,** so `M6 north and south J1 5min` announces the road "M6 NORTH AND", and a clear for M66 that was meant for M6 is taken in silence.

To stop that, keep roads.txt in the notebook's folder, with one name on each line. Blank lines and those that begin with `#` are skipped, and names are compared as in notes, ignoring case and spacing.

    # Our patch
    M6
    Great North Road

`note` and `add` then refuse any other road as a bad note, but take a clear for one that has a blockage in the notebook when the command begins. If the list can't be read, or names no road, they record nothing. `send` and `script` ignore it.

## The feed

Both calls send `FEED_TOKEN` as a bearer token.

`GET /incidents` gives the live incidents, and the number of the latest notice. The feed chooses ids, in rising order. `delay_minutes`, `cause` and `closed` are each left out if there's none. Closed parts must lie inside their incident, and cover it if it has no delay.

    {"last_notice": 7, "incidents": [{"id": 1, "details": {"road": "M6", "direction": "north",
      "from": "J12", "to": "J16", "delay_minutes": 35, "cause": "overturned lorry",
      "closed": [{"from": "J15", "to": "J16"}]}}]}

`POST /notices` takes `{"number": 8, "notice": {"type": …}}`. **The feed must answer 409, and do nothing, unless the number is the next one.** It answers 400, 413 or 422 to a notice that it will never take.

| `type` | Other fields | Effect |
|-|-|-|
| `new` | `details` | Begins an incident. |
| `update` | `id`, `details` | Changes one. |
| `merge` | `id`, `absorbs`, `details` | Changes one, and ends those whose ids it absorbs. |
| `split` | `parent`, `details` | Makes part of an incident one of its own. A later notice shrinks the parent, if it still shows that part. |
| `all_clear` | `id` | Ends one. |

A queue can move right off its incident between two sends. It then belongs to the nearest listed incident on its *trail*, which is the notebook's record of where it has been. **That's a guess,** since a trail doesn't say when the queue was there, and the nearest may be one that it never met. The guess is made afresh if `send` is interrupted, as by a lost reply or a note that comes in meanwhile. So **an interrupted `send` can change which part of a split keeps the id,** or leave it with neither and give it an all-clear. The right stretches still end up listed.

### Late notes

`send` gives what it would if every note had been entered in time order, with blockages before clears at equal times. Notices that were already sent stand. There are two limits. Neither changes what's blocked or closed, but either can change which incident a queue belongs to, or whether it's announced as new.

- **A note that's over 24 hours older than one already recorded for its road and direction** counts, for the trails, as coming after all the others that are over 24 hours older than the newest. It still comes before the rest.
- **An older version's notebook** keeps the trails that it had. For those, every note that's added to it counts as coming after the notes that it already had.

## What's proved, and what's only tested

A *place* is a junction, or the road between two. A *queue* is an unbroken run of blocked places. The *listing* is the feed's list of incidents, and the *plan* is the notices that would bring it up to date.

**An incident should be announced as new at most once.** What's proved is that a queue isn't called new while it, or its trail, overlaps a listed incident. Keeping the trail is only tested, and has the two limits under Late notes.

### Proved, for every input

**Notes and queues**
- By the notebook, a place is blocked exactly if someone saw it blocked and nobody has seen it clear since. So a late, older note never reopens it. A note never changes another road or direction.
- A place's delay is from the newest note that still stands, and its cause from the newest of those that gives one.
- A place is closed exactly if someone saw it closed and nobody has seen it open or clear then or since. So a plain delay never lifts a closure, and a late, older closure never closes what has since been seen open or clear.
- The notebook drops notes that newer ones have replaced. That never changes whether a place is blocked or closed, its delay or its cause.
- The queues cover just what's blocked, and what's on the feed where no note speaks. Queues that meet are one. Each has the worst delay of its places. Its cause is that of its lowest closure that has one, or else one of its places' if they have any.
- A queue's closed parts are just its unbroken runs of closed places, lowest first. That includes a listed closure wherever nothing but plain delays has been noted.

**Recording**
- No blockage is recorded for a road that isn't on the list that the command read. The list lets a clear through exactly if its road is listed, or is blocked somewhere in the notebook that was read.
- No blockage is recorded whose cause or road's name has over 200 code points.
- When `note` succeeds, it warns exactly if some of the note's stretch isn't as the note said, by the notebook that saving it gave back.

**The plan of notices**
- A notice describes and names only incidents on its own road and direction, and leaves all others alone.
- An all-clear is for an incident that reporters have seen clear from end to end. Any other notice gives a current queue, out to the nearest junctions, with its delay, cause and closed parts. It calls a queue new only if no listed incident overlaps it or its trail.
- A merge joins only incidents that the queue is on now. An update or a split names an incident that overlaps the junctions it gives, or else the nearest on the queue's trail, and the oldest in a tie.
- No place drops off the feed, even between two notices, unless a reporter saw it clear and nobody has seen it blocked since.
- No closed place stops being closed on the feed, even between two notices, unless the notebook has it as seen open or clear, and not closed since.
- Roads and directions with a closure to announce come first in the plan. Picking them out, and sending them in that order, are only tested.
- No notice gives a closed part outside its incident, or leaves out the delay of one that isn't closed throughout.
- Once the feed has taken the plan, each road and direction in the notebook has one incident for each queue, and no others. A second plan from the same notebook is then empty.

**Sending**
- Each notice that's sent gives a current queue, or an all-clear that reporters have seen. That goes by the listing and by the notebook, which is read again after the listing comes and between notices.
- A notice waits until the feed has confirmed those before it on its road and direction. Numbers go on from the listing's.
- Catching up succeeds only once each road and direction in the plan has had all its notices confirmed, or has been set aside as rejected. A notice counts as confirmed only if its one POST succeeded.
- The program has no other way to publish, and writes files only when it adds notes.

**The script**

These are about which queues get a line. Putting a queue's junctions, delay and cause into words is only tested.
- Every queue in the notebook that has a closed part gets a line, and then the worst of the others, up to `--top` in all. Each comes once, and both kinds have their worst delays first.
- With `--since`, the same goes for the queues that remain. Every closure remains, however old. Any other place is blocked exactly if the recent notes say so.
- With `--since`, a queue's delay was noted for one of its places at that time or later. This doesn't cover minutes that were typed into a cause.
- With `--since`, each place has the delay that the recent notes give it. It has their cause too, unless only an older closure says why it's closed.
- With `--since`, each closed place's closure has the cause that it has without, or none if it has none, unless that cause mentions minutes.
- Printing a script writes no file and uses no network.

### Where the proofs stop

- They're about a model of the feed, src/notices/feed_model.stet, which follows the table above. They assume that the real feed does too, that it never reuses an id, and that it refuses a notice whose number isn't the next. That's what stops a repeat after a lost reply, or from a second desk.
- The feed gives no times. So if a closure's note is lost with the notebook, any `open` or `clear` there lifts it, even an older one, until the closure is noted again. That's a known limit.
- After a lost notebook, a bare `closed` doesn't keep a cause that's only on the feed.
- A note that comes in just after `send` has read the notebook can't stop the one notice that's then sent.
- They don't rule out a panic, or a `send` that never ends because the notes keep changing.

### Checked at run time

- A listing is refused if it's malformed or repeats an id, and a notebook if it's malformed.
- A note is refused if its time is in the future.

### Only tested, by examples, a simple model and simulated faults

- Reading notes, their times, roads and junctions, which places a stretch takes in, and how far apart two stretches are.
- Finding and reading roads.txt, when it and the notebook are read, and that a clear which the list lets through is then recorded.
- That `note` and `add` save every note that they accept, that saving gives back the notebook that was saved, and which warning is given, in what words.
- That the trails follow the queues in time order, and that the order in which notes arrive doesn't change the notices.
- Which cause a queue gets if it has several and none is a closure's, which id a merge or a split keeps, that worse delays are sent first, that a queue that has moved is sent before its parent changes, and that all-clears come last.
- The HTTP calls and their JSON, getting past a cache, which replies count as rejections, retries, `--every` and exit codes.
- That whole runs publish each notice once, despite gaps, lost replies, kills and several senders.
- That the notebook reads back as it was saved, and that its notes survive kills, power cuts and two reporters at once.
- That a notebook behind a broken link, or in a named folder that isn't there, is never taken for an empty one.
- Printing the script, its order for equal delays, and its last line's count of the others.
- Reading `--top` and `--since` and handing them to the script, spotting minutes in an older closure's cause, and which cause it then gets.

NOTES.md has the finer rules.
