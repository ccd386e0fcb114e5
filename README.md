# bulletin

`bulletin` is for the traffic desk of a city radio station. Reporters note blockages by road, direction and junction as calls come in. It joins their notes into queues, keeps a public HTTP feed of incidents up to date, and prints a script for the next broadcast.

Each queue is one incident on the feed. Incidents grow with their queues, merge when they meet and split when they partly clear. After a gap in the connection, only what is still true is sent.

## Try it

Run this from the project's folder. It needs Python 3, for a demo feed that stops after ten minutes. The comments show what is printed.

```sh
stet build
bulletin() { tmp/main "$@"; }
python3 test/demo_feed.py 8080 > /dev/null &
export FEED_URL=http://127.0.0.1:8080 FEED_TOKEN=demo BULLETIN_DATA="$(mktemp -d)"

bulletin note M6 north J15-J16 20min overturned lorry
bulletin note M6 north J12-J15 35min
bulletin send
# M6 northbound: new incident at J12-J16, 35 min, overturned lorry

bulletin note M6 north J13-J15 clear
bulletin send
# M6 northbound: split from #1 at J15-J16, 20 min, overturned lorry
# M6 northbound: #1 is now J12-J13, 35 min

bulletin script
# Here's the latest on the roads.
# M6 northbound, delays of 35 minutes between junctions 12 and 13.
# M6 northbound, delays of 20 minutes between junctions 15 and 16: overturned lorry.
```

## Writing a note

`bulletin note` records one note, such as any of these. The time and the cause are optional.

    TIME  ROAD DIRECTION JUNCTIONS WHAT WAS SEEN
    08:15 M6   north     J14-J16   25min overturned lorry
    08:20 M6   north     J15-J16   closed lorry fire
    08:30 M6   north     J15-J16   open 10min
    08:40 M6   nb        J15A      clear

- **The time** is when the road was seen, in the station's zone (`TZ`), or now if you leave it out. Write `08:15` within the last 12 hours, and otherwise `2027-03-01T08:15` or an RFC 3339 time.
- **The direction** is north, south, east, west (or northbound, nb and so on), clockwise (cw) or anticlockwise (acw).
- **`closed` means that every lane is shut.** For anything less, give a delay and a cause, as in `20min one lane closed`. Even `20min closed` is only a delay.
- **A number straight after `closed` has to be a delay,** as in `closed 20min 2 lorries`. So `closed 20mins` and `closed 2 lorries` are refused, but `closed two lorries` is fine.
- **`open` means reopened but still slow,** and needs a delay. If there is none, write `clear`.

The newest note wins at each place, and a clear wins a tie. But a plain delay never lifts a closure. That takes an `open` or a `clear` that is at least as new. Closures and queues that meet are one incident.

If another note stops any of your stretch from being blocked, clear, closed or open as you said, `note` still records yours and succeeds, but warns you:

    bulletin: overruled by another note: M6 northbound is still blocked within J4-J7

`bulletin add FILE` records a file of notes, or standard input for `-`, without such warnings. Each line needs its date and time. Blank lines and those that begin with `#` are skipped, and one bad line refuses the whole file.

## Sending to the feed

`bulletin send` brings the feed at `FEED_URL` up to date, using the token in `FEED_TOKEN`. It is the only command that needs a connection, and it is always safe to run again. With `--every 30s` it keeps running, reports any trouble with the feed or the notebook, and catches up when that is over.

Late notes are followed in time order, as if they had arrived on time. Notices that were already sent stand.

## Reading the script

`bulletin script` prints every closure, and then other delays until there are five incidents, or as many as `--top` gives. Both kinds have their worst delays first.

Callers seldom ring back to say that a queue has gone, so `--since 06:00` passes over what was seen before 06:00. Write the time as in a note. An incident may then shrink, break up, lose its cause or go.

A closure is still read until it is lifted, however old it is. It loses its old delay but keeps its cause, even if a later `closed` gives none. An old cause with the word min, mins, minute or minutes is passed over, for that of an earlier closure that still stands.

## Setting up a station

Notes are kept in a *notebook*, in the folder that `BULLETIN_DATA` names, or else in ./data. `note` and `add` create the folder. A notebook that is out of reach, as behind a broken link, is reported as an error.

To catch mistyped roads, keep a file called roads.txt in that folder, with one name on each line. Case, spacing, blank lines and lines that begin with `#` are ignored.

    # Our patch
    M6
    Great North Road

`note` and `add` then refuse any other road, except to clear one that is already blocked. If the list can't be read or names no road, they record nothing. `send` and `script` ignore it.

| Exit code | Meaning |
|-|-|
| 1 | A note was refused. |
| 2 | The command line, a setting, the input file or roads.txt is bad. |
| 3 | The notebook can't be reached, read or saved. |
| 4 | The feed may be out of date. |
| 101, 141 | Output couldn't be written, or its pipe was closed. |

## Known limits

- **Desks have to share one notebook,** or they undo each other's notices. Upgrade them together, since older versions refuse a notebook that this one has saved.
- **Without roads.txt, any words before the direction are a road.** `M6 north and south J1 5min` announces the road "M6 NORTH AND".
- **A blockage's cause and road's name may each have 200 characters** (Unicode code points, as shown). A longer one from an older version is used until it is cleared. If it has made the feed's list too large to read, `send` fails until the feed's operator removes that incident.
- **A queue across the start of a ring road's numbering is two incidents,** and needs two notes.
- **`--since` can miss an old delay that was typed into a closure's cause.** It reads out `closed for 2 hours`, or a `closed 90m` that an older version took.
- **If the notebook is lost or restored from a backup,** a closure may be left only on the feed, which gives no times. Any `open` or `clear` then lifts it, even an older one, until it is noted again. Give its cause again too, since a bare `closed` doesn't keep a cause that is only on the feed.
- **Matching a queue that has moved is a guess.** If it moves right off its incident between two sends, it joins the nearest incident on its *trail*, which is all the ground that it has covered. That may be one that it never met.
- **An interrupted `send` guesses afresh.** A lost reply, or a note that comes in meanwhile, can change which part of a split keeps the incident's id, or give that id an all-clear. The right stretches still end up listed.
- **Two kinds of late note aren't followed in time order.** One is over 24 hours older than a note already recorded for its road and direction. The other is older than a note that an older version saved. Neither changes what is blocked or closed, but either can change which incident a queue joins, or whether it is announced as new.
- **One notice can be out of date when it lands,** if a note comes in just as it is sent, or while it is held up on its way. The next `send` puts that right.

## What is proved, and what is only tested

`stet prove` checks the proofs, and `stet test --scripts` runs the tests. Here a *place* is a junction, or the road between two.

### Proved, for every input

**Notes and queues**
- A place is blocked exactly if someone saw it blocked and nobody has seen it clear then or since. It is closed exactly if someone saw it closed and nobody has seen it open or clear then or since. So a late, older note never undoes a clear.
- A note never changes another road or direction.
- A place has the newest delay and the newest cause that still stand. Dropping replaced notes from the notebook changes none of this.
- The queues cover just what is blocked, and what the feed lists where no note speaks. Queues that meet are one.
- A queue has the worst delay of its places, and is closed just where they are. Its cause is that of its lowest closure that has one, or else one of its places' causes.

**Recording**
- Once roads.txt has been read, no blockage is recorded for a road that isn't in it, and the list never refuses a clear for a road that was blocked when the command looked.
- No blockage is recorded with a cause or a road's name of over 200 characters.
- When `note` succeeds, it warns you exactly if some of your stretch doesn't end up blocked, clear, closed or open as you said. Saving the note is only tested.

**Notices**
- A notice touches only its own road and direction, so opposite directions are never merged.
- Only what is still true is sent, going by a fresh look at the notebook before each notice. An all-clear is for an incident that reporters have seen clear from end to end. Any other notice gives a current queue, out to the nearest junctions, with closed parts that the feed allows.
- A queue isn't announced as new while it or its trail overlaps an incident on the feed. Keeping the trail is only tested.
- A merge joins only incidents that the queue is on now. An update or a split names an incident that it overlaps, or else the nearest on its trail.
- No place drops off the feed unless a reporter saw it clear, and none stops being closed unless a reporter saw it open or clear. That holds even between two notices.
- Once the feed has taken the notices that are due, each road and direction in the notebook has just one incident for each queue, and nothing more is due.
- A notice waits until the feed has confirmed those before it on its road and direction. Sending only counts as finished once every road and direction has had all its notices confirmed, or one rejected.
- The program publishes in no other way, and writes files only to record notes.

**The script**
- Every queue with a closure gets one line, and then the worst of the others do, up to the limit.
- With `--since`, every closure remains, and keeps its cause unless that mentions minutes. Any other place is blocked exactly if the recent notes say so, for the cause that they give. Every queue's delay comes from a recent note.
- Printing a script writes no file and uses no network.

The proofs assume that the feed behaves as described below, and never reuses an id. They don't rule out a crash, or a `send` that never ends because the notes keep changing. A malformed notebook, a malformed list from the feed and a time in the future are refused by checks on every run.

### Only tested

These are tested by examples, against a slow model, or under simulated faults.
- Notes, times, junctions, options and roads.txt are read correctly, and so are the places in a stretch and the distance between two.
- Every accepted note is saved and reads back, despite kills, power cuts and two reporters at once. A notebook that is out of reach is never taken for an empty one.
- Trails follow their queues, and the order in which notes arrive doesn't change the notices.
- Each notice is published once, despite gaps, lost replies, kills and several senders.
- Roads with closures and worse delays are sent first, and each road's all-clears come last. A merge or a split keeps the right id.
- The right cause is chosen when a queue has several and none is a closure's, or when an old closure's mentions minutes.
- The script, the notices and the warnings have the right words, and equal delays are in the right order.
- The HTTP calls, retries, `--every` and exit codes work as described.

## What the feed has to do

Both calls send `FEED_TOKEN` as a bearer token.

`GET /incidents` gives the live incidents, and the number of the latest notice. The feed chooses ids, in rising order. `delay_minutes`, `cause` and `closed` are each left out if there is none. Closed parts must lie inside their incident, and cover it if it has no delay.

    {"last_notice": 7, "incidents": [{"id": 1, "details": {"road": "M6", "direction": "north",
      "from": "J12", "to": "J16", "delay_minutes": 35, "cause": "overturned lorry",
      "closed": [{"from": "J15", "to": "J16"}]}}]}

`POST /notices` takes `{"number": 8, "notice": {"type": …}}`. **The feed must answer 409, and do nothing, unless the number is the next one.** That is what stops a repeat after a lost reply, or from a second desk. It answers 400, 413 or 422 to a notice that it will never take.

| `type` | Other fields | Effect |
|-|-|-|
| `new` | `details` | Begins an incident. |
| `update` | `id`, `details` | Changes one. |
| `merge` | `id`, `absorbs`, `details` | Changes one, and ends those whose ids it absorbs. |
| `split` | `parent`, `details` | Makes part of an incident one of its own. A later notice shrinks the parent, if it still shows that part. |
| `all_clear` | `id` | Ends one. |

## Changing the program

NOTES.md has the rules that must always hold, and the finer ones. In src/, start at main.stet. A note is read by notes.stet and kept by notebook.stet. reports.stet decides which notes still stand, and queues.stet joins them into queues. From there, script.stet writes the script, notices.stet plans the notices, and sending.stet sends them. Each module's tests are beside it, and those of whole commands are in src/end_to_end/.
