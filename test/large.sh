#!/bin/sh
# Runs 200,000 shuffled notes, on 100 carriageways of 60 junctions, through every command. Then
# compares the feed with queues that are worked out by painting the notes in time order.
set -eu
. "$(dirname "$0")/start_feed.sh"

python3 - <<'END'
import datetime, itertools, json, os, random, subprocess, urllib.request

def run(*arguments, input=""):
    command = [os.environ["PROGRAM"], *arguments]
    return subprocess.check_output(command, input=input, text=True).splitlines()

random.seed(1)
strips, notes = {}, []
for minute in range(200_000):
    at = datetime.datetime(2020, 1, 1) + datetime.timedelta(minutes=minute)
    road, direction = f"M{random.randrange(50)}", random.choice(["north", "south"])
    first = random.randrange(57)
    last = first + random.randrange(4)
    delay = random.choice([0, random.randrange(1, 500)])
    strip = strips.setdefault((road, direction), [0] * 120)
    for cell in range(2 * first, 2 * last + 1):
        strip[cell] = delay
    condition = f"{delay}min" if delay else "clear"
    notes.append(f"{at.isoformat()}Z {road} {direction} J{first}-J{last} {condition}")

expected = []
for (road, direction), strip in strips.items():
    for is_blocked, group in itertools.groupby(range(120), lambda cell: strip[cell] > 0):
        cells = list(group)
        if is_blocked:
            ends = f"J{cells[0] // 2}", f"J{(cells[-1] + 1) // 2}"
            expected.append((road, direction, *ends, max(strip[cell] for cell in cells)))

random.shuffle(notes)
run("add", "-", input="\n".join(notes))
assert len(run("send")) == len(expected)
assert run("send") == []

direct = urllib.request.build_opener(urllib.request.ProxyHandler({}))
listing = json.load(direct.open(os.environ["FEED_URL"] + "/incidents"))
assert sorted(tuple(each["details"].values()) for each in listing["incidents"]) == sorted(expected)

read_out = [int(line.split()[4]) for line in run("script", "--top", "100000")[1:]]
assert read_out == sorted((queue[-1] for queue in expected), reverse=True)
END
