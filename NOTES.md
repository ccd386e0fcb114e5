# Notes

## Open questions
- **What is the feed's real API?** SPEC.md names none, so README.md describes the one that is assumed. Rule 3 depends on the feed refusing a notice whose number isn't the next one.
- **Does anyone else publish on the feed?** It's assumed that they don't. Wherever a note speaks, however old, it overrules the feed, and an incident that someone else removes is announced afresh.
- **Should a blockage expire if nobody reports on it?** It doesn't. It stands until a note clears it.
- **Which wins if a blockage and an all-clear have the same time?** The all-clear, so that entering a note twice can't reopen a road.
- **Do all junctions have numbers?** It's assumed that they do, in order along the road, since that's how queues are known to meet. A queue across the start of a ring road's numbering is two incidents.

## Rules that must always hold
1. Opposite directions of a road are never merged.
2. A late-arriving older note never reopens a cleared stretch.
3. An incident is announced as new at most once, and not at all if it cleared before it was sent.
4. After a gap in the connection, only what is still true is sent.
5. The public is never told that a stretch is clear unless a reporter said so, even between two notices.
6. The script gives the worst delays first.
7. A note that was accepted is never lost.
