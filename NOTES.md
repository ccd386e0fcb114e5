# Notes

## Rules that must always hold
1. Opposite directions of a road are never merged.
2. A late-arriving older note never reopens a cleared stretch.
3. An incident is announced as new at most once, and not at all if it cleared before it was sent.
4. After a gap in the connection, only what is still true is sent.
5. The public is never told that a stretch is clear unless a reporter said so, even between two notices.
6. The script gives closures first and then other delays, each with the worst delays first.
7. A note that was accepted is never lost.
8. A merge joins only incidents that the queue is on now.
9. While there's a list of roads, no blockage is recorded for a road that isn't on it, and every recorded blockage can still be cleared.
10. When `note` succeeds in silence, its whole stretch is blocked, clear, closed or open, as it said.
11. A noted closure is lifted only by a reporter's `open` or `clear` that's at least as new. Until then every script reads it, even with `--since`, and once published it stays closed on the feed, even between two notices.
12. A late, older closure never closes a place that has since been seen open or clear.
13. With `--since`, no delay that was noted before that time is read out, unless it was typed into a closure's cause without the word min, mins, minute or minutes.
14. `--since` affects only the script that it prints. The notebook, the feed and later scripts are as they would be without it.
15. Confirming a closure that's in the notebook, without giving a cause, never costs it its cause.
16. A notebook behind a broken link is never taken for an empty one.
17. The order in which notes are recorded between two sends never changes the notices. That leaves out a note that's over 24 hours older than one already recorded for its road and direction, and the past of an older version's notebook.

## Other rules
- A blockage never expires. It stands until a note clears it. `closed` and `open` are blockages too.
- An all-clear wins a tie with a blockage, so that entering a note twice can't reopen a road. But 08:15 means the start of that minute, so such a note loses to one that was typed with no time at 08:15:10.
- Junctions are numbered in order along the road, which is how queues are known to meet. A queue across the start of a ring road's numbering is two incidents.
- A stretch includes the junctions at its ends. So J1-J2 meets J2-J3 but not J3-J4, and clearing J2 alone splits J1-J3.
- At each place, the newest note gives the delay, and the longer delay wins a tie. No delay counts as shorter than any. A cause lasts until another is given or the place clears, so a lifted closure's cause carries on as an ordinary one.
- A queue's delay is its worst part's, and not a sum. Its cause is that part's, or another part's if that has none. But a standing closure's cause comes first: that of the newest closure that gives one, at the lowest place that has one.
- After `closed`, a word that begins with a digit, or ends in a digit and "min", has to be a valid delay, so `0min` and `-5min` are refused too. Any other word begins the cause. That applies only as it's noted, so a cause that's already recorded is still read.
- If `open` leaves some of its stretch closed and some clear, the warning says that it's still closed.
- A road's name is shown in capitals. Case, extra spaces of any kind, invisible characters and how an accent was typed are ignored. A name that begins with a digit needs a time before it.
- An unlisted road can be cleared anywhere, in either direction, if any place on it was blocked when the command began. `add` goes by the list as it is when its input ends.
- roads.txt can't be read if it isn't UTF-8, is a link that leads nowhere or out of the folder, has lines that end in CR alone, or has a control character in a name. Its comments may be indented.
- Junctions may come in either order, but must rise clockwise and fall anticlockwise, so that J30-J2 isn't taken for the whole ring.
- A note is refused if its time is in the future, if a clock change puts its time in doubt, if it has a line break in it, or if anything follows "clear".
- A merge keeps the oldest incident's id. In a split, the lowest part that's still on the listed incident keeps it, or the lowest part if all have moved off.
- A queue that breaks up before it's first sent may be announced part by part, each as new.
- A stretch that clears and blocks again between two sends is still the same incident.
- A queue that's on no listed incident belongs to just one, the nearest of those on the ground that it has covered since it began, so it's sent as an update or a split. Nearness is the difference between their facing junction numbers, ignoring letters, and the oldest wins a tie.
- Carriageways with a closure to announce are sent first, and then the others, each with the worst delay to announce first. A tie goes to the one whose earliest note has the earlier time, and then by road and direction, but those from an older version's notebook come first, in its order. Any notice with a closed part announces a closure, even if that part is listed already. On each carriageway, a part is split off before its parent shrinks, and all-clears come last.
- Where no note says anything, an incident on the feed stands, with the delay and cause that it was last given, even if those came from a part that has since cleared. The script comes from the notes alone.
- A listed closure stands wherever nothing but plain delays has been noted, and its incident's cause counts as the closure's, even ahead of a noted closure at a higher place. Where listed incidents overlap, a place is closed if any of them says so.
- A listed closed part includes the junctions at its ends, and parts may overlap or come in any order. So J14-J15 and J15-J16 close J14-J16 throughout, and become one part if the note that opened J15 is lost.
- A limit: the feed gives no times. So after a lost notebook, any `open` or `clear` lifts a closure that's only on the feed, even if it's older than the closure. A late note, or one in a restored backup, can open that road until the closure is noted again.
- The limit on a cause or a name applies only as it's noted. A longer one from before the limit is read out and sent until it's cleared. If it has made the feed's listing too large to read, every `send` fails until the feed's operator removes that incident.
- The feed's API is as README.md gives it. Rule 3 depends on the feed refusing a notice whose number isn't the next one.
- Notices have no deadline. If a call is held up on its way, and nothing else is published meanwhile, the feed may take it after the road has cleared. The next `send` puts that right.
- There's one publisher and one notebook. Wherever a note speaks, however old, it overrules the feed, except that a plain delay lifts no closure. So an incident that was cleared from elsewhere would be announced afresh.
- `send` gives up at its fourth failed call, or at once on a 401, 403 or 404. A rejected notice holds back only its own carriageway.
- A listing that gives two incidents the same id counts as a failed call, and nothing is sent from it.
- A notice counts as sent once its call has left.
- `send` prints only the notices that the feed confirmed, so not one whose reply was lost.
- In the script, equal delays are in order of road, direction and junction.
- With `--since`, a closed place's cause is that of the newest closure that still stands there and gives one, however old. A lifted closure's old cause is passed over, and so is an old one that has the word min, mins, minute or minutes, since that may be an old delay.
