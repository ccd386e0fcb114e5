# Notes

## Rules that must always hold
1. Opposite directions of a road are never merged.
2. A late, older note never blocks a place that has since been seen clear, or closes one that has since been seen open or clear.
3. An incident is announced as new at most once, and not at all if it cleared before it was sent.
4. After a gap in the connection, only what is still true is sent. A notice counts as sent once its call has left.
5. The public is never told that a stretch is clear unless a reporter said so, even between two notices.
6. The script gives closures first and then other delays, each with the worst delays first.
7. A note that was accepted is never lost.
8. A merge joins only incidents that the queue is on now.
9. While there's a list of roads, no blockage is recorded for a road that isn't on it, and every recorded blockage can still be cleared.
10. When `note` succeeds in silence, its whole stretch is blocked, clear, closed or open, as it said.
11. A noted closure is lifted only by a reporter's `open` or `clear` that's at least as new. Until then every script reads it, even with `--since`, and once published it stays closed on the feed, even between two notices.
12. Confirming a closure that's in the notebook, without giving a cause, never costs it its cause.
13. With `--since`, no delay that was noted before that time is read out, unless it was typed into a closure's cause without the word min, mins, minute or minutes.
14. `--since` affects only the script that it prints, and never the notebook, the feed or later scripts.
15. A notebook behind a broken link is never taken for an empty one.
16. The order in which notes are recorded between two sends never changes the notices, except for the two kinds of late note among README.md's limits.

## Other rules

### Notes
- A blockage never expires. It stands until a note clears it. `closed` and `open` are blockages too.
- 08:15 means the start of that minute, so such a note loses to one that was typed with no time at 08:15:10.
- A note is refused if its time is in the future, if a clock change puts its time in doubt, if it has a line break in it, or if anything follows "clear". For `--since`, such a time is a bad command line.
- After `closed`, a word counts as a number if it begins with a digit, or ends in a digit and "min". `0min` and `-5min` aren't delays.
- A road's name is shown in capitals. Case, extra spaces of any kind, invisible characters and how an accent was typed are ignored. A name that begins with a digit needs a time before it.
- Junctions are numbered in order along the road, and a stretch includes those at its ends. So J1-J2 meets J2-J3 but not J3-J4, and clearing J2 alone splits J1-J3.
- Junctions may come in either order, but must rise clockwise and fall anticlockwise, so that J30-J2 isn't taken for the whole ring.
- If `open` leaves some of its stretch closed and some clear, the warning says that it's still closed. Warnings go to standard error.

### The notebook and the list of roads
- A broken link on the way to the notebook stops every command. A `BULLETIN_DATA` that isn't there stops `script` and `send`. A folder with no notebook yet counts as empty, as does having no ./data and no setting.
- An unlisted road can be cleared anywhere, in either direction, if any place on it was blocked when the command began. `add` goes by the list as it is when its input ends.
- roads.txt can't be read if it isn't UTF-8, is a link that leads nowhere or out of the folder, has lines that end in CR alone, or has a control character in a name. Its comments may be indented.

### Delays and causes
- Of notes at the same place and time, the longer delay wins. No delay counts as shorter than any.
- A cause lasts until another is given or the place clears. So a lifted closure's cause carries on as an ordinary one, which `--since` passes over if it's old.
- A queue with no closure's cause takes that of its worst part, or another part's if that has none. A closed place's cause is that of the newest standing closure there that gives one.
- The script comes from the notes alone. Its equal delays are in order of road, direction and junction.

### Incidents
- A merge keeps the oldest incident's id. In a split, the lowest part that's still on the listed incident keeps it, or the lowest part if all have moved off.
- A queue that breaks up before it's first sent may be announced part by part, each as new.
- A stretch that clears and blocks again between two sends is still the same incident.
- For a queue that has moved, nearness is the difference between facing junction numbers, ignoring letters, and the oldest incident wins a tie.
- Trails take blockages before clears at equal times. A note that's over 24 hours late comes after the others that are over 24 hours older than the newest, and before the rest. One that's added to an older version's notebook comes after all that it already had.
- Wherever a note speaks, however old, it overrules the feed, so an incident that was cleared from elsewhere would be announced afresh. Where none does, an incident stands, with the delay and cause that it was last given, even if those came from a part that has since cleared.
- A listed closure also stands wherever nothing but plain delays has been noted. Its incident's cause counts as the closure's, even ahead of a noted closure at a higher place. Where listed incidents overlap, a place is closed if any of them says so.
- A listed closed part includes the junctions at its ends, and parts may overlap or come in any order. So J14-J15 and J15-J16 close J14-J16 throughout, and become one part if the note that opened J15 is lost.

### Sending
- Carriageways with a closure to announce are sent first, and then the others, each with the worst delay to announce first. Any notice with a closed part announces a closure, even if that part is listed already.
- A tie goes to the carriageway whose earliest note has the earlier time, and then by road and direction. Those from an older version's notebook come first, in its order.
- On each carriageway, a part is split off before its parent shrinks, and all-clears come last.
- `send` gives up at its fourth failed call, or at once on a 401, 403 or 404. A rejected notice holds back only its own carriageway.
- A listing that's malformed, or gives two incidents the same id, counts as a failed call, and nothing is sent from it.
- `send` prints only the notices that the feed confirmed, so not one whose reply was lost.
