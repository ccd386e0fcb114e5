# Reviews

## 2027-01-08, of 485e111

Two bugs, neither in `--since`. Everything below was seen in the built program, against a local feed. A note that's shown with just a time was given the date 2027-01-07.

### Bugs, worst first

**1. A late note makes one queue be announced twice, and its incident gets an all-clear.**

    note 08:00 M6 north J1-J2 20min crash
    send                                      # new incident at J1-J2, 20 min, crash
    note 08:15 M6 north J4-J5 20min
    note 08:20 M6 north J1-J3 clear
    note 08:10 M6 north J2-J4 20min           # arrives late; `add` does the same
    send

- Right answer: `#1 is now J3-J5, 20 min`. By the notes' times, one unbroken queue grew to J1-J5 and then partly cleared. SPEC.md allows an incident one new-incident notice, as does rule 3 of NOTES.md, which also has a queue that has moved sent as an update or a split. The program gives that answer when the same notes are entered in time order.
- What it did: `new incident at J3-J5, 20 min`, and then `#1 is all clear`, with exit code 0.
- One late file does it too. After the same first note and `send`, note `08:20 M6 north J1-J3 clear`. Then `add` a file with `08:05 M6 north J2-J3 20min` and `08:10 M6 north J3-J4 20min`, and `send`. It gave `new incident at J3-J4` and `#1 is all clear`. With the file before the clear, it gives the right `#1 is now J3-J4`.

**2. When the notebook is behind a broken link, the script says that there are no delays.** That's what a desk has when its link to the shared folder loses its target.

    mkdir share; ln -s share data
    note 08:00 M6 north J1-J2 closed lorry fire
    mv share away
    script

- Right answer: no script, and exit code 3, which README.md gives for a notebook that can't be read. The closure still stands, and rule 11 has every script read it. This can't be a first run, since `note` exits with 3 in the same state. A roads.txt that leads nowhere is refused too.
- What it did: `On the roads, no delays are being reported.`, with exit code 0 and no warning. `script --since` gives its own quiet line, and `send` exits with 0 as if the feed were up to date. `script` does the same if notebook.json itself is the broken link.

### For the owner to decide

These are known gaps, or could be meant, but each could mislead a listener.

1. **Should `--since` read an old closure's cause when it has a number in it?** `05:00 M6 north J1 closed 90m delay` is read with `--since 06:00` as "closed at junction 1: 90m delay". So are `closed 20`, `closed 45mn` and `closed 2 hours`. README.md admits it, but the ticket and rule 13 allow no old number of minutes. The other way round, `closed 20min, lorry fire` and `closed fire at Min y Don` lose their whole cause.
2. **Should confirming a closure cost it its cause?** Note `05:00 M6 north J14-J16 closed lorry fire`, `07:00 M6 north J14-J16 closed` and `07:00 M6 north J12-J14 10min broken-down van`. With `--since 06:00`, the closure is blamed on the van. NOTES.md gives this rule, but its open question keeps old causes to avoid just that.
3. **Should a missing folder count as an empty notebook?** If `BULLETIN_DATA` is mistyped or its folder has gone, `script` says that there are no delays and `send` succeeds. `note` starts a second notebook in silence.
4. **Should a restored backup overrule the feed without a warning?** One from 07:00 sent an all-clear for a road that was closed at 08:00, and announced a crash that had cleared at 08:00 as new again. The owner has accepted the lifted closure as a limit. The repeated notice follows from the same rule.
5. **Is the nearest incident a good enough guess for a queue that has moved?** Queue #1 reached J9 and shrank to J1-J3, and a spill at J7 became #2. In a gap, #1 moved to J5-J6 and the spill cleared. The feed got `#2 is now J5-J6` and `#1 is all clear`, which is the wrong way round.
6. **Should notices have a deadline?** A call that got a 504, and reached the feed later, announced a queue that had already cleared. `send` had exited with 0. The next one put it right.
7. **Should `closed lane 1 only` or `closed slip road` be a full closure?** Each is taken in silence, and leads the script as "closed at junction 1". Like any closure, it outlasts newer delays and `--since`.
8. **Should a correction at the same time win?** After `08:00 M6 north J1 200min`, the note `08:00 M6 north J1 20min` succeeds in silence, and 200 minutes is still read.
9. **Which cause goes with a tie for the worst delay?** `J1-J2 20min`, `J2-J3 5min roadworks` and `J3-J4 20min crash`, noted in that order, are read as 20 minutes for roadworks.
10. **Should roads.txt be required?** Without it, the slip in `M6 north J12-16 20min crash, tailback onto M5 south J1 closed` closes a road called "M6 NORTH J12-16 20MIN CRASH, TAILBACK ONTO M5".

### Also tried, with no bug found

- **Scripts:** 4,500 from random notes with many ties, with and without `--since`, against a separate model. Five differed. The four that I read differed only as in question 9.
- **Input:** year 0, leap seconds, clock changes, odd time zones, `--since` to the microsecond, the largest delay and junction, ring roads, odd characters and line ends, causes that look like options, the same note twice, and a script piped into `add`.
- **The notebook:** empty, cut short, behind working links, and under 160 `note`s and 40 `send`s, 40 at a time.
- **The feed:** redirects, a lost reply, 422, 500, 503 and a call that hangs. Also `send --every` through an outage, a kill and notes that came in meanwhile.
- **Size:** adding 200,000 notes took 3 s, or 36 s if hardly any were clears. Scripts took under 0.2 s. One `send` of 1,227 notices took 6 s, but 7,959 notices from a 9 MB notebook of 1,000 roads took 256 s. That's far beyond one city's station, so I don't count it.

## 2027-01-08, a second look, of b53b1b7

The code is the same. I found two more bugs, both in which incident a queue belongs to. Numbers go on from the review above, and notes have the same date. Everything was seen in the built program, against a local feed.

### Bugs, worst first

**3. Late notes of a queue that cleared yesterday turn today's crash into an unrelated closure.**

    note 08:00 M6 north J1-J2 20min crash
    send                                      # new incident at J1-J2, 20 min, crash
    note 08:30 M6 north J7-J8 closed lorry fire
    add yesterday.txt                         # 2027-01-06T17:00 M6 north J1-J8 10min
                                              # 2027-01-06T18:00 M6 north J1-J8 clear
    note 08:35 M6 north J1-J2 clear
    send

- Right answer: `new incident at J7-J8, closed J7-J8, lorry fire`, and `#1 is all clear`. NOTES.md ties a queue only to incidents "on the ground that it has covered since it began". The fire was only ever at J7-J8, and yesterday's queue had gone 14 hours before the crash. The program gives that answer without the file, or if the file is added first.
- What it did: just `#1 is now J7-J8, closed J7-J8, lorry fire`, with exit code 0 and no warning. The closure is never announced as new, and the crash never gets its all-clear. Another `send` sends nothing.
- Without the 08:35 clear, the fire goes out as `split from #1`, as if it were part of the crash.
- One late clear does it too. After the same first note and `send`, note `08:05 M6 north J2-J8 20min`, the fire, and then `08:10 M6 north J1-J8 clear`. `send` gives the same wrong update. In time order, it gives the right answer.
- This is the reverse of bug 1, where a late note parts one queue in two. Check a fix for either against both.

**4. A lost reply in the middle of a split gives an all-clear to an incident whose queue still stands.**

    note 08:00 M6 north J1-J2 20min crash
    send                                      # new incident at J1-J2, 20 min, crash
    note 08:05 M6 north J2-J7 20min
    note 08:10 M6 north J1-J4 clear
    note 08:15 M6 north J5-J6 clear
    send                                      # the feed takes the first notice, but its reply is lost

- Right answer: the feed gets `split from #1 at J6-J7`, and then `#1 is now J4-J5`, as it does when no reply is lost. NOTES.md has the part at the lowest junctions keep the id.
- What it did: the feed got `split from #1 at J6-J7`, `split from #2 at J4-J5` and `#1 is all clear`, with exit code 0. The right stretches end up listed, but anyone who follows #1 is told that it's over.
- It needs no fault. `note 08:16 A34 east J3 5min`, on another road, has the same effect if it's entered while that first notice is on its way.
- The rule of the nearest incident allows each notice by itself, but only because #2, which this same `send` has just split off, counts as the nearest.

### For the owner to decide

11. **Should a rejected notice hold back a closure?** With a 5-minute queue at M6 north J20 whose notice always got a 422, a closure at J1 was never offered to the feed, in either of two sends. NOTES.md gives this rule, and `send` exits with 4, but it doesn't say that a closure is waiting.
12. **Should `send` give up while it's getting through?** A feed that answered every sixth notice with 429 got 20 of 30, and then `send` exited with 4. Its four failed calls needn't be in a row.
13. **Should any 200 confirm a notice?** When the POST was answered with 200 and a log-in page, `send` printed the notice and exited with 0, though the feed was unchanged.
14. **Should a new closure take a lifted one's cause?** `08:00 closed lorry fire`, `08:30 open 10min` and `12:00 closed`, all at M9 north J1-J2, are read as closed for a lorry fire. NOTES.md gives this rule.
15. **Should a `#` after a note begin a comment?** `closed # checked by Sam 07700 900123` puts the name and number in the script, as the cause.
16. **Does a notebook from before 321cc2b still have to open?** Those versions took a lone no-break space or zero-width space as a road's name. With such notes in it, `script` now refuses the whole notebook as damaged, with exit code 3.

### Also tried, with no bug found

- **Notes in time order:** 5,267 random runs of 45 notes and sends, two thirds of them with sends cut short, against a separate model. No queue was announced as new twice, every notice that gave a stretch gave a current queue's, and every finished `send` left the right stretches listed. The model didn't judge ids.
- **The folder:** created, replaced, restored and relinked under a running `send --every`. The notebook keeps its permissions.
- **Upgrades:** notebooks written by builds of three older commits. Those builds refuse a notebook with closures.
- **Input:** 28,000 Unicode names and causes, of which all that were taken were saved, read back and cleared. Also byte-order marks, pipes, links and folders given to `add`, closed standard streams, and signals during `add` and `send`.
- **The feed:** extra, null and missing fields, names in lower case, a reply that trickles, a `FEED_URL` with a path or a query, and bad tokens.
- **One long road:** adding 100,000 notes took 3 s with 45 junctions, and 48 s with 400. With 880 junctions, 50,000 took 68 s. That's years of notes at once, so I don't count it. `script` and `send` then took under 0.1 s.
