#!/bin/sh
# Records a year's 100,000 notes, and then an evening's, one of them late. The notebook has to stay
# small, since that's what keeps every command quick, and the late note has to be followed.
set -eu
. "$(dirname "$0")/start_feed.sh"

python3 - > year.txt <<'END'
import datetime, random

random.seed(1)
for step in range(100_000):
    at = datetime.datetime(2021, 1, 1) + datetime.timedelta(seconds=315 * step)
    first = random.randrange(10, 50)
    stretch = f"J{first}-J{first + random.randrange(4)}"
    print(f"{at.isoformat()}Z M6 north {stretch} {random.choice(['20min', 'clear'])}")
END

"$PROGRAM" add year.txt
"$PROGRAM" note 2021-12-31T20:00:00Z M6 north J1-J2 20min crash
id=$("$PROGRAM" send | grep -n 'new incident at J1-J2,' | cut -d: -f1)

"$PROGRAM" note 2021-12-31T20:15:00Z M6 north J4-J5 20min
"$PROGRAM" note 2021-12-31T20:20:00Z M6 north J1-J3 clear
"$PROGRAM" note 2021-12-31T20:10:00Z M6 north J2-J4 20min

set -x
[ "$("$PROGRAM" send)" = "M6 northbound: #$id is now J3-J5, 20 min" ]
[ "$(wc -c < data/notebook.json)" -lt 100000 ]
