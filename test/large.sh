#!/bin/sh
# Runs 200,000 shuffled notes, on 100 carriageways of 60 junctions, through every command. Then
# compares the feed with queues that are worked out by painting the notes in time order. A fifth of
# the roads have closures too. The script is also read since the last 1,000 notes began.
set -eu
. "$(dirname "$0")/start_feed.sh"

python3 - <<'END'
import datetime, itertools, json, os, random, re, subprocess, urllib.request

def run(*arguments, input=""):
    command = [os.environ["PROGRAM"], *arguments]
    return subprocess.check_output(command, input=input, text=True).splitlines()

def runs(cells, passes):
    return [list(group) for passed, group in itertools.groupby(cells, passes) if passed]

def ends(cells):
    return {"from": f"J{cells[0] // 2}", "to": f"J{(cells[-1] + 1) // 2}"}

random.seed(1)
strips, recent_delays, notes = {}, {}, []
since = datetime.datetime(2020, 1, 1) + datetime.timedelta(minutes=199_000)
for minute in range(200_000):
    at = datetime.datetime(2020, 1, 1) + datetime.timedelta(minutes=minute)
    number = random.randrange(50)
    road, direction = f"M{number}", random.choice(["north", "south"])
    first = random.randrange(57)
    last = first + random.randrange(4)
    delay = random.choice([0, random.randrange(1, 500)])
    condition = f"{delay}min" if delay else "clear"
    if number < 10 and random.randrange(3) == 0:
        condition = f"{random.choice(['closed', 'open'])} {delay}min" if delay else "closed"
    delays, closed = strips.setdefault((road, direction), ([0] * 120, [False] * 120))
    recent = recent_delays.setdefault((road, direction), [0] * 120)
    for cell in range(2 * first, 2 * last + 1):
        delays[cell] = delay
        if at >= since:
            recent[cell] = delay
        if not condition[0].isdigit():
            closed[cell] = condition.startswith("closed")
    notes.append(f"{at.isoformat()}Z {road} {direction} J{first}-J{last} {condition}")

expected = []
for (road, direction), (delays, closed) in strips.items():
    for cells in runs(range(120), lambda cell: delays[cell] > 0 or closed[cell]):
        details = {"road": road, "direction": direction, **ends(cells)}
        if delay := max(delays[cell] for cell in cells):
            details["delay_minutes"] = delay
        if parts := runs(cells, lambda cell: closed[cell]):
            details["closed"] = [ends(part) for part in parts]
        expected.append(details)

random.shuffle(notes)
run("add", "-", input="\n".join(notes))
assert len(run("send")) == len(expected)
assert run("send") == []

direct = urllib.request.build_opener(urllib.request.ProxyHandler({}))
listing = json.load(direct.open(os.environ["FEED_URL"] + "/incidents"))
listed = [each["details"] for each in listing["incidents"]]
assert sorted(map(json.dumps, listed)) == sorted(map(json.dumps, expected))

def severity(line):
    delay = re.search(r"delays of (\d+)", line)
    return "closed" in line, int(delay[1]) if delay else 0

severities = [("closed" in details, details.get("delay_minutes", 0)) for details in expected]
read_out = [severity(line) for line in run("script", "--top", "100000")[1:]]
assert read_out == sorted(severities, reverse=True)
assert len(run("script", "--top", "1")) == 2 + sum(is_closed for is_closed, _ in severities)

severities = []
for carriageway, (_, closed) in strips.items():
    delays = recent_delays[carriageway]
    for cells in runs(range(120), lambda cell: delays[cell] > 0 or closed[cell]):
        severities.append((any(closed[cell] for cell in cells), max(delays[cell] for cell in cells)))
recent_script = run("script", "--top", "100000", "--since", f"{since.isoformat()}Z")
assert [severity(line) for line in recent_script[1:]] == sorted(severities, reverse=True)
END
