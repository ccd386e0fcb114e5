# Notes

## Open questions
- **What should happen to a huge cause or name that was recorded before there was a limit?** It's still read out and sent until it's cleared. If it has made the feed's listing too large to read, every `send` fails until the feed's operator removes that incident.

## Rules that must always hold
1. Opposite directions of a road are never merged.
2. A late-arriving older note never reopens a cleared stretch.
3. An incident is announced as new at most once, and not at all if it cleared before it was sent.
4. After a gap in the connection, only what is still true is sent.
5. The public is never told that a stretch is clear unless a reporter said so, even between two notices.
6. The script gives the worst delays first.
7. A note that was accepted is never lost.
8. A merge joins only incidents that the queue is on now.
9. While there's a list of roads, no blockage is recorded for a road that isn't on it, and every recorded blockage can still be cleared.
10. When `note` succeeds in silence, its whole stretch is blocked or clear, as it said.

## Other rules
- A blockage never expires. It stands until a note clears it.
- An all-clear wins a tie with a blockage, so that entering a note twice can't reopen a road. But 08:15 means the start of that minute, so such a note loses to one that was typed with no time at 08:15:10.
- Junctions are numbered in order along the road, which is how queues are known to meet. A queue across the start of a ring road's numbering is two incidents.
- A stretch includes the junctions at its ends. So J1-J2 meets J2-J3 but not J3-J4, and clearing J2 alone splits J1-J3.
- At each place, the newest note gives the delay, and the longer delay wins a tie. A cause lasts until another is given or the place clears.
- A queue's delay is its worst part's, and not a sum. Its cause is that part's, or another part's if that has none.
- A road's name is shown in capitals. Case, extra spaces of any kind, invisible characters and how an accent was typed are ignored. A name that begins with a digit needs a time before it.
- An unlisted road can be cleared anywhere, in either direction, if any place on it was blocked when the command began. `add` goes by the list as it is when its input ends.
- roads.txt can't be read if it isn't UTF-8, is a link that leads nowhere or out of the folder, has lines that end in CR alone, or has a control character in a name. Its comments may be indented.
- Junctions may come in either order, but must rise clockwise and fall anticlockwise, so that J30-J2 isn't taken for the whole ring.
- A note is refused if its time is in the future, if a clock change puts its time in doubt, if it has a line break in it, or if anything follows "clear".
- A merge keeps the oldest incident's id. In a split, the part at the lowest junctions keeps it.
- A queue that breaks up before it's first sent may be announced part by part, each as new.
- A stretch that clears and blocks again between two sends is still the same incident.
- A queue that's on no listed incident belongs to just one, the nearest of those on the ground that it has covered since it began, so it's sent as an update or a split. Nearness is the difference between their facing junction numbers, ignoring letters, and the oldest wins a tie.
- The carriageway with the worst delay to announce is sent first. On each, a part is split off before its parent shrinks, and all-clears come last.
- Where no note says anything, an incident on the feed stands, with the delay and cause that it was last given, even if those came from a part that has since cleared. The script comes from the notes alone.
- The feed's API is as README.md gives it. Rule 3 depends on the feed refusing a notice whose number isn't the next one.
- Notices have no deadline. If a call is held up on its way, and nothing else is published meanwhile, the feed may take it after the road has cleared. The next `send` puts that right.
- There's one publisher and one notebook. Wherever a note speaks, however old, it overrules the feed, so an incident that was cleared from elsewhere would be announced afresh.
- `send` gives up at its fourth failed call, or at once on a 401, 403 or 404. A rejected notice holds back only its own carriageway.
- A listing that gives two incidents the same id counts as a failed call, and nothing is sent from it.
- A notice counts as sent once its call has left.
- `send` prints only the notices that the feed confirmed, so not one whose reply was lost.
- In the script, equal delays are in order of road, direction and junction.
